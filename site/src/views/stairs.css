.stairs {
  border: 1px solid var(--border);
  border-radius: 14px;
  overflow: hidden;
  background: var(--card);
}
svg { display: block; width: 100%; height: auto }
text { text-anchor: middle }

.cask { cursor: pointer }
.cask:hover { filter: brightness(1.15) }
.tread { fill: #927a5e }
.score rect { fill: var(--seal); stroke: #0006 }
.score text { fill: var(--on-seal); font-size: 17px; font-weight: 700 }
.wood { fill: #f5e9d2; font-size: 15px }
.detail, .age-key { fill: #d3c0a2; font-size: 13px }

.under-stairs { display: flex; flex-wrap: wrap; align-items: center; gap: 8px; padding: 10px }

/* On a phone the picture is too small for any lettering but the scores and the woods. */
@media (max-width: 640px) {
  .detail, .age-key { display: none }
  .wood { font-size: 28px; translate: var(--nudge) 27px }
  .score { scale: 1.5 }
}
