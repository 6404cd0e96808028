.hearts { display: inline-flex; max-width: 100%; vertical-align: -0.1em }
svg { width: 1.05em; min-width: 0; fill: #d8cfc2 }
.earned { fill: #d92c48 }
