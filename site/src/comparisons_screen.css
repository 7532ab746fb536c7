.lane { display: grid; grid-template-columns: 24rem minmax(0, 1fr); gap: 0 1rem; align-items: center }
.lane + .lane { padding-block: .375rem; border-top: 1px solid var(--border) }
.about { display: grid; grid-template-columns: 2fr 3fr; gap: 1rem; padding-block: .25rem }
.about a { font-weight: 600 }

@media (width < 48rem) {
  .lane { grid-template-columns: minmax(0, 1fr) }
}
