p, ul { margin: 0.4rem 0; line-height: 1.35 }
ul { padding-left: 1.2rem }
li { margin: 0.25rem 0 }
h2:focus { outline: none }
h3 { margin: 0.9rem 0 0 }
