101 Seniors Ben Okafor
102 Juniors Cara Diaz
103 Seniors Dev Rao
104 Juniors Anna Marie Lee
105 Juniors Eli Stone
108 Seniors Omar Aziz
