.presence { display: inline-grid; justify-items: center; gap: .25rem; vertical-align: middle }
.presence a { text-decoration: none }
.me { font-weight: 600 }
