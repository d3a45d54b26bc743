number,fragments,box,description
JE 1201,1,Bay 1,"Seated statue, headless"
JE 1202,40,Box 7,Bag of pottery fragments
JE 1203-05,1,Box 9,Shabti
JE 1206,3,Box 9,Rim of a painted jar
JE 1207,12,Box 7,Bag of faience beads
TR 14.6.24.12,1,Box 30,Granite head
