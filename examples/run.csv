sensor,raw,pressure
PT-101,410,0
PT-101,2031,5
PT-101,3686,10
PT-101,2039,5
PT-101,412,0
PT-102,405,0
PT-102,2210,5
PT-102,2140,7.5
PT-102,3690,10
PT-103,398,0
PT-103,2044,5.02
PT-103,2046,4.98
PT-103,3702,10
