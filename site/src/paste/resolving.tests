import ./phrases

expect suggested_year_end(phrases.find_all("Nine months ended 31 December 2026")) == 3
expect suggested_year_end(phrases.find_all("Three months ended 31 December 2026")) is none
expect suggested_year_end(phrases.find_all("Q2-Q3 30 September 2025")) == 12
