variety,SNP-1A,SNP-2B,SNP-3D,SNP-4A,SNP-5B,SSR-21,SSR-46,SSR-73,Rust-band,SNP-7D
cost,2,2,2,2.5,2.5,6,6,8,4,unavailable
Amber Ridge,A,C,G,T,A,174,98,210,+,C
Barrow,A,C,G,C,G,174,104,214,-,C
Calder,A,T,G,T,A,192,104,210,+,T
Calder Gold,A,T,G,T,A,192,104,210,+,T
Dunlin,A,T,A,C,G,165,110,214,-,C
Eskdale,G,C,A,T,G,174,98,222,-,T
Fenwick,G,C,A,T,G,174,98,222,-,C
Goldcrest,G,C,G,C,A,192,,210,+,C
Harrier,G,T,G,C,A,165,110,218,+,T
Islay,G,T,A,T,A/G,198,104,218,-,C
Juniper,A,C,A,C,A,198,116,222,+,T
Kestrel,G,T,A,C,G,192,116,214,-,C
Lapwing,A,C,G,T,A,174,98,218,+,C
Old Red,A,,A,,G,204,,226,-,
Pipit,G,T,G,T,G,165,98,210,-,T
Redshank,G,C,G,T,A,198,110,226,+,C
