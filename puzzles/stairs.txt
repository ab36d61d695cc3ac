# A bird's wings marked S, a king, and a worm on a hook between L and LE.
phrase Salire le scale
printed S
pictured ali
hint 1 Non conta l'uccello, ma una sua parte.
hint 2 Sono due, e servono per volare.
pictured re
hint 1 Guarda che cosa porta in testa.
hint 2 È il marito della regina.
printed L
pictured esca
hint 1 Pensa a che cosa serve quel verme.
hint 2 Il pescatore la mette sull'amo.
hint 3 È una "pesca" senza l'iniziale.
printed LE
word 1 1 È un verbo di moto.
word 1 3 È il contrario di scendere.
word 2 3 È un articolo plurale.
word 3 2 Hanno i gradini.
