sup { font-size: 0.68em; line-height: 0; color: var(--primary-text) }
