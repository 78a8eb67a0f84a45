# A waltz in a minor key, in which everything that can happen to him does.
title: Lament of the Winter Roots
tempo: 132
seed: 11

[? A B C' | E' D' C' | B - G# | A - - ]
words: Un-der the frost we lie pa-tient-ly,
[~ E A C' | C' B A | G# - B | E - - ]
words: Count-ing the hours till it's time for tea.
[# A B C' | E' - C' | D' - B | C' - - ]
words: Pars-nip and swede are nev-er late,
[& C' D' E' | A - C' | B - G# | A - - ]
words: No-bod-y here is made to wait.
[^ E' - - | C' - A | D' - B | E' - - ]
words: Brisk as beet-root, we go,
[@ C' B A | E - A | B - G# | A - - ]
words: Leav-ing the stage in one straight row.
