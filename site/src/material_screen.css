.stats { margin-bottom: 1.75rem }
.batches { display: grid; grid-template-columns: repeat(auto-fill, minmax(min(26rem, 100%), 1fr)); gap: 1rem }
