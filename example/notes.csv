date,action,numbers,parts,from,to,remark
1951-11-20,move,JE 1206,,Box 12,Box 15,
1931-02-09,divide,JE 1202,a=12; b=27; c=1,,,sorted by fabric
1932-05,mend,JE 1202a + JE 1206,,,Box 12,
1948,join,JE 1201 + TR 14.6.24.12,,,,the break matches
1960-01-14,possible join,JE 1202c + JE 1206,,,,same paint
1972-03-02,divide,JE 1207,a=6; b=5,,,
