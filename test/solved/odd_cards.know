choose n from 01, 1,-100
choose note from F, G#, A
ask n, note
