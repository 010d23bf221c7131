route,ann,ben
route.csv,ann.csv,ben.csv
route.csv,day2/ann.csv,day2/ben.csv
