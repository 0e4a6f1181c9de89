index,base_year,month,value
wages,2016,2024-03,128.4
wages,2016,2025-11,135.9
wages,2016,2025-12,136.1
wages,2025,2025-12,100.6
wages,2025,2026-01,103.0
wages,2025,2026-02,103.2
metals,2020,2024-03,131.0
metals,2020,2025-01,134.2
metals,2020,2025-02,134.9
metals,2020,2025-03,136.0
metals,2020,2025-04,136.8
metals,2020,2025-05,137.1
metals,2020,2025-06,137.0
metals,2020,2025-07,138.3
metals,2020,2025-08,139.5
metals,2020,2025-09,140.2
metals,2020,2025-10,140.9
metals,2020,2025-11,141.6
metals,2020,2025-12,142.4
metals,2025,2026-01,104.0
metals,2025,2026-02,106.1
electronics,2021,2024-03,108.7
electronics,2021,2025-11,107.2
electronics,2021,2025-12,107.0
electronics,2021,2026-01,106.9
electronics,2021,2026-02,106.5
