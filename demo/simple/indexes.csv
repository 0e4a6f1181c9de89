index,base_year,month,value
wages,2020,2024-01,100
wages,2020,2024-11,110
