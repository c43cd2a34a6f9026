import ../rules/grading { Seal }

pub view SealTag(seal: Seal) {
  <span class="seal seal-{seal.name}">{seal.title}</span>
}
