// The bottles that were drawn from one cask in one go, as they were on bottling day.
import ./calendar { Year }
import ./grading { Stars, Tasting, is_tasting_of }
import ./season { bottle_ml }
import ./vinegar { Vinegar }

// `number` counts the year's batches from 0, since two casks can give the very same vinegar.
pub data Batch { year: Year, number: Size, contents: Vinegar, tasting: Tasting }

pub fn Batch.bottles(self) -> Size { @contents.volume() / bottle_ml }

pub fn grade_all(drawn: [Vinegar], stars: [Stars]) -> List<Batch> {
  // Every batch is kept as it was drawn, and graded by that alone.
  claim result.size == drawn.size
  claim every i, contents in drawn {
    if grading.taste(contents, stars) returns tasting {
      result[i].contents == contents and result[i].tasting == tasting
    }
  }

  claim are_batches_of(result, drawn, stars)

  year = calendar.year_of(stars.size)
  List.filled_by(drawn.size, number => Batch {
    year,
    number,
    contents: drawn[number],
    tasting: grading.taste(drawn[number], stars),
  })
}

pub spec fn are_batches_of(batches: [Batch], drawn: [Vinegar], stars: [Stars]) -> Bool {
  batches.size == drawn.size and every i, batch in batches {
    batch.contents == drawn[i]
      and batch.number == i
      and batch.year == calendar.founding_year + stars.size
      and is_tasting_of(batch.tasting, batch.contents, stars)
  }
}
