id,age,province,job,income
1,30-39,QC,nurse,71000
2,30-39,QC,nurse,68000
3,30-39,QC,teacher,64000
4,30-39,QC,teacher,66000
5,30-39,NU,nurse,98000
6,60-69,ON,teacher,88000
7,60-69,ON,teacher,91000
8,60-69,ON,nurse,79000
9,60-69,ON,astronaut,150000
