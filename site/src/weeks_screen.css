/* On a phone, a row's buttons leave too little room for its date and speaker on one line. */
.calendar > li > div > * { white-space: normal; overflow-wrap: anywhere }
form hgroup { overflow-wrap: anywhere }
