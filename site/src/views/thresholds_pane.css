.thresholds label { display: flex; justify-content: space-between; align-items: center; padding-top: 0.75rem; border-top: 1px solid var(--border); font-weight: 600 }
.thresholds input { flex: none; width: 6rem; font-weight: 400; text-align: end }
.thresholds p { max-width: 28rem }
