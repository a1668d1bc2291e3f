# Our guest list
@ 12 Elm Street | Salem, OR 97301
  Ann Lee | yes | fish
  Bob Lee | yes | beef
  Cara Lee | no
    + ? | yes | beef

@ 4 Harbour Road | Cork T12 X2Y3 | Ireland
  Dara Byrne | yes | Fish
    + ? | yes
  Niamh Byrne
    + Tom Walsh
