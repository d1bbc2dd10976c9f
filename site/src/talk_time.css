.minutes { display: flex; flex-wrap: wrap; align-items: center; gap: .15rem .4rem; color: var(--muted-foreground) }
.over { color: var(--flag) }
.ruled-out, .idea { overflow-wrap: anywhere }

.time-fields { justify-content: space-between }
.time-fields label { display: flex; align-items: center; gap: .6rem }
input[inputmode] { width: 3.5rem; text-align: end }
.preferences { max-height: 20rem }
