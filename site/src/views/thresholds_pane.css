.thresholds label { display: grid; grid-template-columns: 1fr 6rem; align-items: center; padding-top: 0.75rem; border-top: 1px solid var(--border); font-weight: 600 }
.thresholds input { font-weight: 400; text-align: end }
.thresholds p { max-width: 28rem }
