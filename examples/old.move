camera-move 1
order xyz
1 0.000 0.000 170.000
2 0.000 0.000 179.000
3 0.000 0.000 -172.000
4 0.000 20.000 -152.000
5 0.000 22.000 -150.000
