sample,label,SNP-1A,SNP-2B,SNP-3D,SSR-21,SSR-73
Lot 1,Dunlin,AA,TT,AA,165,214
Lot 2,Lapwing,AA,CC,GG,174,-9
Lot 3,Juniper,AA,CC,GG,198,222
Lot 4,Barrow,GG,CC,AA,174,222
