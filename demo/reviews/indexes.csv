index,base_year,month,value
wages,2016,2023-03,121.0
wages,2016,2023-11,123.2
wages,2016,2024-11,131.5
wages,2016,2025-11,135.9
wages,2025,2025-11,100.4
wages,2025,2026-11,103.1
metals,2020,2023-03,127.5
metals,2020,2023-11,129.0
metals,2020,2024-11,135.8
metals,2020,2025-11,133.1
metals,2020,2026-11,141.6
