.list > li { align-items: center; column-gap: .75rem }
.list > li > .badge { align-self: center }
