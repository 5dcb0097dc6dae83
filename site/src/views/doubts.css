.doubt { white-space: normal }
.brief { margin: 0; font-size: 0.78rem }
