.entering { --gap: 1.25rem; width: 100%; max-width: 46rem; margin-inline: auto; overflow-wrap: anywhere }
#bib { width: 8rem; height: 3rem; font-size: 1.5rem; font-weight: 700 }
form { max-width: none }
fieldset .row { --gap: 1.5rem }
