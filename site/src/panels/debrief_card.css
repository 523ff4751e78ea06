.headline { font-size: 1.15rem; font-weight: 700; line-height: 1.3 }
