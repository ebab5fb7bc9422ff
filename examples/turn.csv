frame,qw,qx,qy,qz
1001,0.0320596,-0.6554046,0.0294772,0.7540213
1002,0.0187140,-0.6817571,0.0182833,0.7311106
1003,0.0061706,-0.7070799,0.0061706,0.7070799
1004,-0.0055208,-0.7313183,-0.0068128,0.6819799
1005,-0.0163133,-0.7544209,-0.0206163,0.6558643
