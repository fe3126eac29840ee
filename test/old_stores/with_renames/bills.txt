/bill/files/06649ea6f1ecf8d2f4e123d948cd4eef?through=2027-01-19 {"id":"06649ea6f1ecf8d2f4e123d948cd4eef","name":"tape-idle","size":5,"total":27,"charges":[{"kind":"rent","class":"hot","from":"2027-01-09","through":"2027-01-11","quantity":3,"price":9,"amount":27},{"kind":"rent","class":"tape","from":"2027-01-12","through":"2027-01-19","quantity":8,"price":0,"amount":0}]}
/bill?from=2027-01-29&through=2027-03-10 {"total":14255,"lines":[{"class":"archive","kind":"rent","amount":43},{"class":"archive","kind":"early_leave","amount":326},{"class":"archive","kind":"retrieval","amount":5000},{"class":"hot","kind":"rent","amount":4460},{"class":"cool","kind":"rent","amount":260},{"class":"cold","kind":"rent","amount":652},{"class":"cold","kind":"early_leave","amount":200},{"class":"cold","kind":"retrieval","amount":1200},{"class":"tape","kind":"rent","amount":0},{"class":"vault","kind":"rent","amount":103},{"class":"vault","kind":"retrieval","amount":164},{"class":"shelf","kind":"rent","amount":84},{"class":"slow","kind":"rent","amount":95},{"class":"deep","kind":"rent","amount":488},{"class":"deep","kind":"early_leave","amount":20},{"class":"deep","kind":"retrieval","amount":600},{"class":"ssd","kind":"rent","amount":360},{"class":"disk","kind":"rent","amount":200}]}
/bill?through=2029-06-27 {"total":110470,"lines":[{"class":"hot","kind":"rent","amount":57688},{"class":"archive","kind":"rent","amount":2899},{"class":"archive","kind":"early_leave","amount":326},{"class":"archive","kind":"retrieval","amount":10000},{"class":"cool","kind":"rent","amount":4150},{"class":"cold","kind":"rent","amount":9980},{"class":"cold","kind":"early_leave","amount":200},{"class":"cold","kind":"retrieval","amount":5400},{"class":"tape","kind":"rent","amount":0},{"class":"shelf","kind":"rent","amount":201},{"class":"vault","kind":"rent","amount":3122},{"class":"vault","kind":"retrieval","amount":246},{"class":"ssd","kind":"rent","amount":744},{"class":"slow","kind":"rent","amount":620},{"class":"deep","kind":"rent","amount":11864},{"class":"deep","kind":"early_leave","amount":20},{"class":"deep","kind":"retrieval","amount":1320},{"class":"disk","kind":"rent","amount":1350},{"class":"disk","kind":"early_leave","amount":240},{"class":"disk","kind":"retrieval","amount":8},{"class":"slow","kind":"early_leave","amount":25},{"class":"slow","kind":"retrieval","amount":67}]}
/bill/files/06649ea6f1d589b1c4700494f3f5bae5?through=2029-06-27 {"id":"06649ea6f1d589b1c4700494f3f5bae5","name":"standard-used too","size":5,"total":1015,"charges":[{"kind":"rent","class":"hot","from":"2027-01-09","through":"2027-01-14","quantity":6,"price":20,"amount":120},{"kind":"rent","class":"archive","from":"2027-01-15","through":"2029-06-27","quantity":895,"price":1,"amount":895}]}
/bill/files/06649ea6f1dd5830b51966727b7cc0b1?through=2029-06-27 {"id":"06649ea6f1dd5830b51966727b7cc0b1","name":"no longer matched","size":1025,"total":16620,"charges":[{"kind":"rent","class":"hot","from":"2027-01-09","through":"2027-01-12","quantity":4,"price":40,"amount":160},{"kind":"rent","class":"archive","from":"2027-01-13","through":"2027-01-29","quantity":17,"price":2,"amount":34},{"kind":"early_leave","class":"archive","from":"2027-01-29","through":"2027-01-29","quantity":163,"price":2,"amount":326},{"kind":"retrieval","class":"archive","from":"2027-01-29","through":"2027-01-29","quantity":1,"price":5000,"amount":5000},{"kind":"rent","class":"hot","from":"2027-01-30","through":"2027-04-05","quantity":66,"price":40,"amount":2640},{"kind":"rent","class":"cool","from":"2027-04-06","through":"2027-05-05","quantity":30,"price":20,"amount":600},{"kind":"rent","class":"archive","from":"2027-05-06","through":"2028-12-09","quantity":584,"price":2,"amount":1168},{"kind":"retrieval","class":"archive","from":"2028-12-09","through":"2028-12-09","quantity":1,"price":5000,"amount":5000},{"kind":"rent","class":"hot","from":"2028-12-10","through":"2029-01-12","quantity":34,"price":40,"amount":1360},{"kind":"rent","class":"archive","from":"2029-01-13","through":"2029-06-27","quantity":166,"price":2,"amount":332}]}
/bill/files/06649ea6f1e140e752d29d9dc80e56a3?through=2029-06-27 {"id":"06649ea6f1e140e752d29d9dc80e56a3","name":"too late","size":0,"total":590,"charges":[{"kind":"rent","class":"hot","from":"2027-01-09","through":"2027-01-21","quantity":13,"price":20,"amount":260},{"kind":"rent","class":"cool","from":"2027-01-22","through":"2027-02-23","quantity":33,"price":10,"amount":330}]}
/bill/files/06649ea6f1e528ff1d93fca8f21868d1?through=2029-06-27 {"id":"06649ea6f1e528ff1d93fca8f21868d1","name":"just in time","size":1024,"total":6414,"charges":[{"kind":"rent","class":"hot","from":"2027-01-09","through":"2027-01-29","quantity":21,"price":20,"amount":420},{"kind":"rent","class":"cold","from":"2027-01-30","through":"2027-03-10","quantity":40,"price":4,"amount":160},{"kind":"early_leave","class":"cold","from":"2027-03-10","through":"2027-03-10","quantity":50,"price":4,"amount":200},{"kind":"retrieval","class":"cold","from":"2027-03-10","through":"2027-03-10","quantity":1,"price":1200,"amount":1200},{"kind":"rent","class":"hot","from":"2027-03-11","through":"2027-04-19","quantity":40,"price":20,"amount":800},{"kind":"rent","class":"cool","from":"2027-04-20","through":"2027-07-22","quantity":94,"price":10,"amount":940},{"kind":"rent","class":"cold","from":"2027-07-23","through":"2027-11-05","quantity":106,"price":4,"amount":424},{"kind":"retrieval","class":"cold","from":"2027-11-05","through":"2027-11-05","quantity":1,"price":1200,"amount":1200},{"kind":"rent","class":"hot","from":"2027-11-06","through":"2027-12-05","quantity":30,"price":20,"amount":600},{"kind":"rent","class":"archive","from":"2027-12-06","through":"2029-03-19","quantity":470,"price":1,"amount":470}]}
/bill/files/06649ea6f1e910010cf4a4204ab9729e?through=2029-06-27 {"id":"06649ea6f1e910010cf4a4204ab9729e","name":"standard-instant","size":3000,"total":17196,"charges":[{"kind":"rent","class":"hot","from":"2027-01-09","through":"2027-01-16","quantity":8,"price":60,"amount":480},{"kind":"rent","class":"cold","from":"2027-01-17","through":"2027-06-08","quantity":143,"price":12,"amount":1716},{"kind":"retrieval","class":"cold","from":"2027-06-08","through":"2027-06-08","quantity":1,"price":3000,"amount":3000},{"kind":"rent","class":"hot","from":"2027-06-09","through":"2027-07-12","quantity":34,"price":60,"amount":2040},{"kind":"rent","class":"cool","from":"2027-07-13","through":"2027-09-26","quantity":76,"price":30,"amount":2280},{"kind":"rent","class":"cold","from":"2027-09-27","through":"2029-06-27","quantity":640,"price":12,"amount":7680}]}
/bill/files/06649ea6f1ecf8d2f4e123d948cd4eef?through=2029-06-27 {"id":"06649ea6f1ecf8d2f4e123d948cd4eef","name":"tape-idle","size":5,"total":27,"charges":[{"kind":"rent","class":"hot","from":"2027-01-09","through":"2027-01-11","quantity":3,"price":9,"amount":27},{"kind":"rent","class":"tape","from":"2027-01-12","through":"2029-06-27","quantity":898,"price":0,"amount":0}]}
/bill/files/06649ea6f1f0e013f87688529df6110b?through=2029-06-27 {"id":"06649ea6f1f0e013f87688529df6110b","name":"tape-used","size":1025,"total":252,"charges":[{"kind":"rent","class":"hot","from":"2027-01-09","through":"2027-01-12","quantity":4,"price":18,"amount":72},{"kind":"rent","class":"tape","from":"2027-01-13","through":"2027-01-29","quantity":17,"price":0,"amount":0},{"kind":"rent","class":"hot","from":"2027-01-30","through":"2027-01-31","quantity":2,"price":18,"amount":36},{"kind":"rent","class":"tape","from":"2027-02-01","through":"2027-02-28","quantity":28,"price":0,"amount":0},{"kind":"rent","class":"hot","from":"2027-03-01","through":"2027-03-03","quantity":3,"price":18,"amount":54},{"kind":"rent","class":"tape","from":"2027-03-04","through":"2028-12-09","quantity":647,"price":0,"amount":0},{"kind":"rent","class":"hot","from":"2028-12-10","through":"2028-12-12","quantity":3,"price":18,"amount":54},{"kind":"rent","class":"tape","from":"2028-12-13","through":"2028-12-13","quantity":1,"price":0,"amount":0},{"kind":"rent","class":"hot","from":"2028-12-14","through":"2028-12-15","quantity":2,"price":18,"amount":36},{"kind":"rent","class":"tape","from":"2028-12-16","through":"2029-06-27","quantity":194,"price":0,"amount":0}]}
/bill/files/06649ea6f1f4c8c614a3b821c92a28fa?through=2029-06-27 {"id":"06649ea6f1f4c8c614a3b821c92a28fa","name":"tape-deleted","size":0,"total":27,"charges":[{"kind":"rent","class":"hot","from":"2027-01-09","through":"2027-01-11","quantity":3,"price":9,"amount":27},{"kind":"rent","class":"tape","from":"2027-01-12","through":"2027-02-23","quantity":43,"price":0,"amount":0}]}
/bill/files/06649ea6f1f8b0e00738ee3d85621d79?through=2029-06-27 {"id":"06649ea6f1f8b0e00738ee3d85621d79","name":"tape-marked","size":1024,"total":2727,"charges":[{"kind":"rent","class":"hot","from":"2027-01-09","through":"2027-11-07","quantity":303,"price":9,"amount":2727},{"kind":"rent","class":"tape","from":"2027-11-08","through":"2029-03-19","quantity":498,"price":0,"amount":0}]}
/bill/files/06649ea6f1f8b1626fe92c9ea6fd9d05?through=2029-06-27 {"id":"06649ea6f1f8b1626fe92c9ea6fd9d05","name":"tape-instant","size":3000,"total":24327,"charges":[{"kind":"rent","class":"hot","from":"2027-01-09","through":"2029-06-27","quantity":901,"price":27,"amount":24327}]}
/bill/files/06649ea6f20080b92cc30a66d8c85bf4?through=2029-06-27 {"id":"06649ea6f20080b92cc30a66d8c85bf4","name":"vault-idle","size":5,"total":933,"charges":[{"kind":"rent","class":"hot","from":"2027-01-09","through":"2027-01-13","quantity":5,"price":7,"amount":35},{"kind":"rent","class":"shelf","from":"2027-01-14","through":"2027-01-14","quantity":1,"price":3,"amount":3},{"kind":"rent","class":"vault","from":"2027-01-15","through":"2029-06-27","quantity":895,"price":1,"amount":895}]}
/bill/files/06649ea6f2046878f31aec4a42feef33?through=2029-06-27 {"id":"06649ea6f2046878f31aec4a42feef33","name":"vault-used","size":1025,"total":2436,"charges":[{"kind":"rent","class":"hot","from":"2027-01-09","through":"2027-01-14","quantity":6,"price":14,"amount":84},{"kind":"rent","class":"shelf","from":"2027-01-15","through":"2027-01-15","quantity":1,"price":6,"amount":6},{"kind":"rent","class":"vault","from":"2027-01-16","through":"2027-01-29","quantity":14,"price":2,"amount":28},{"kind":"retrieval","class":"vault","from":"2027-01-29","through":"2027-01-29","quantity":1,"price":82,"amount":82},{"kind":"rent","class":"hot","from":"2027-01-30","through":"2027-02-02","quantity":4,"price":14,"amount":56},{"kind":"rent","class":"shelf","from":"2027-02-03","through":"2027-02-11","quantity":9,"price":6,"amount":54},{"kind":"rent","class":"vault","from":"2027-02-12","through":"2027-02-28","quantity":17,"price":2,"amount":34},{"kind":"retrieval","class":"vault","from":"2027-02-28","through":"2027-02-28","quantity":1,"price":82,"amount":82},{"kind":"rent","class":"hot","from":"2027-03-01","through":"2027-03-05","quantity":5,"price":14,"amount":70},{"kind":"rent","class":"shelf","from":"2027-03-06","through":"2027-03-14","quantity":9,"price":6,"amount":54},{"kind":"rent","class":"vault","from":"2027-03-15","through":"2028-12-09","quantity":636,"price":2,"amount":1272},{"kind":"retrieval","class":"vault","from":"2028-12-09","through":"2028-12-09","quantity":1,"price":82,"amount":82},{"kind":"rent","class":"hot","from":"2028-12-10","through":"2028-12-17","quantity":8,"price":14,"amount":112},{"kind":"rent","class":"shelf","from":"2028-12-18","through":"2028-12-26","quantity":9,"price":6,"amount":54},{"kind":"rent","class":"vault","from":"2028-12-27","through":"2029-06-27","quantity":183,"price":2,"amount":366}]}
/bill/files/06649ea6f20469772600580de7e04166?through=2029-06-27 {"id":"06649ea6f20469772600580de7e04166","name":"vault-deleted","size":0,"total":78,"charges":[{"kind":"rent","class":"hot","from":"2027-01-09","through":"2027-01-13","quantity":5,"price":7,"amount":35},{"kind":"rent","class":"shelf","from":"2027-01-14","through":"2027-01-14","quantity":1,"price":3,"amount":3},{"kind":"rent","class":"vault","from":"2027-01-15","through":"2027-02-23","quantity":40,"price":1,"amount":40}]}
/bill/files/06649ea6f208508b7cd8fa8098df386a?through=2029-06-27 {"id":"06649ea6f208508b7cd8fa8098df386a","name":"vault-marked","size":1024,"total":2649,"charges":[{"kind":"rent","class":"hot","from":"2027-01-09","through":"2027-11-09","quantity":305,"price":7,"amount":2135},{"kind":"rent","class":"shelf","from":"2027-11-10","through":"2027-11-18","quantity":9,"price":3,"amount":27},{"kind":"rent","class":"vault","from":"2027-11-19","through":"2029-03-19","quantity":487,"price":1,"amount":487}]}
/bill/files/06649ea6f20c388553d332436260754f?through=2029-06-27 {"id":"06649ea6f20c388553d332436260754f","name":"vault-instant","size":3000,"total":18921,"charges":[{"kind":"rent","class":"hot","from":"2027-01-09","through":"2029-06-27","quantity":901,"price":21,"amount":18921}]}
/bill/files/06649ea6f210203926095083cd49136a?through=2029-06-27 {"id":"06649ea6f210203926095083cd49136a","name":"ladder-idle","size":5,"total":1933,"charges":[{"kind":"rent","class":"ssd","from":"2027-01-09","through":"2027-01-10","quantity":2,"price":12,"amount":24},{"kind":"rent","class":"slow","from":"2027-01-11","through":"2027-02-16","quantity":37,"price":5,"amount":185},{"kind":"rent","class":"deep","from":"2027-02-17","through":"2029-06-27","quantity":862,"price":2,"amount":1724}]}
/bill/files/06649ea6f21408db0db270a150b29c60?through=2029-06-27 {"id":"06649ea6f21408db0db270a150b29c60","name":"ladder-used","size":1025,"total":5564,"charges":[{"kind":"rent","class":"ssd","from":"2027-01-09","through":"2027-01-11","quantity":3,"price":24,"amount":72},{"kind":"rent","class":"slow","from":"2027-01-12","through":"2027-01-19","quantity":8,"price":10,"amount":80},{"kind":"rent","class":"deep","from":"2027-01-20","through":"2027-01-29","quantity":10,"price":4,"amount":40},{"kind":"early_leave","class":"deep","from":"2027-01-29","through":"2027-01-29","quantity":5,"price":4,"amount":20},{"kind":"retrieval","class":"deep","from":"2027-01-29","through":"2027-01-29","quantity":1,"price":240,"amount":240},{"kind":"rent","class":"ssd","from":"2027-01-30","through":"2027-02-05","quantity":7,"price":24,"amount":168},{"kind":"rent","class":"disk","from":"2027-02-06","through":"2027-02-13","quantity":8,"price":20,"amount":160},{"kind":"rent","class":"deep","from":"2027-02-14","through":"2027-02-28","quantity":15,"price":4,"amount":60},{"kind":"retrieval","class":"deep","from":"2027-02-28","through":"2027-02-28","quantity":1,"price":240,"amount":240},{"kind":"rent","class":"ssd","from":"2027-03-01","through":"2027-03-08","quantity":8,"price":24,"amount":192},{"kind":"rent","class":"disk","from":"2027-03-09","through":"2027-03-16","quantity":8,"price":20,"amount":160},{"kind":"rent","class":"deep","from":"2027-03-17","through":"2028-12-09","quantity":634,"price":4,"amount":2536},{"kind":"retrieval","class":"deep","from":"2028-12-09","through":"2028-12-09","quantity":1,"price":240,"amount":240},{"kind":"rent","class":"disk","from":"2028-12-10","through":"2028-12-10","quantity":1,"price":20,"amount":20},{"kind":"early_leave","class":"disk","from":"2028-12-10","through":"2028-12-10","quantity":7,"price":20,"amount":140},{"kind":"retrieval","class":"disk","from":"2028-12-10","through":"2028-12-10","quantity":1,"price":4,"amount":4},{"kind":"rent","class":"disk","from":"2028-12-11","through":"2028-12-13","quantity":3,"price":20,"amount":60},{"kind":"early_leave","class":"disk","from":"2028-12-13","through":"2028-12-13","quantity":5,"price":20,"amount":100},{"kind":"retrieval","class":"disk","from":"2028-12-13","through":"2028-12-13","quantity":1,"price":4,"amount":4},{"kind":"rent","class":"disk","from":"2028-12-14","through":"2028-12-26","quantity":13,"price":20,"amount":260},{"kind":"rent","class":"slow","from":"2028-12-27","through":"2029-01-01","quantity":6,"price":10,"amount":60},{"kind":"rent","class":"deep","from":"2029-01-02","through":"2029-06-27","quantity":177,"price":4,"amount":708}]}
/bill/files/06649ea6f217f0017d6b3d95d5a15b12?through=2029-06-27 {"id":"06649ea6f217f0017d6b3d95d5a15b12","name":"spared","size":0,"total":236,"charges":[{"kind":"rent","class":"ssd","from":"2027-01-09","through":"2027-01-16","quantity":8,"price":12,"amount":96},{"kind":"rent","class":"disk","from":"2027-01-17","through":"2027-01-24","quantity":8,"price":10,"amount":80},{"kind":"rent","class":"deep","from":"2027-01-25","through":"2027-02-23","quantity":30,"price":2,"amount":60}]}
/bill/files/06649ea6f21bd8fa9face63fa707764a?through=2029-06-27 {"id":"06649ea6f21bd8fa9face63fa707764a","name":"ladder-marked","size":1024,"total":2252,"charges":[{"kind":"rent","class":"ssd","from":"2027-01-09","through":"2027-01-10","quantity":2,"price":12,"amount":24},{"kind":"rent","class":"slow","from":"2027-01-11","through":"2027-01-11","quantity":1,"price":5,"amount":5},{"kind":"early_leave","class":"slow","from":"2027-01-11","through":"2027-01-11","quantity":5,"price":5,"amount":25},{"kind":"retrieval","class":"slow","from":"2027-01-11","through":"2027-01-11","quantity":1,"price":67,"amount":67},{"kind":"rent","class":"ssd","from":"2027-01-12","through":"2027-01-12","quantity":1,"price":12,"amount":12},{"kind":"rent","class":"slow","from":"2027-01-13","through":"2027-01-19","quantity":7,"price":5,"amount":35},{"kind":"rent","class":"deep","from":"2027-01-20","through":"2027-03-10","quantity":50,"price":2,"amount":100},{"kind":"retrieval","class":"deep","from":"2027-03-10","through":"2027-03-10","quantity":1,"price":120,"amount":120},{"kind":"rent","class":"ssd","from":"2027-03-11","through":"2027-03-17","quantity":7,"price":12,"amount":84},{"kind":"rent","class":"disk","from":"2027-03-18","through":"2027-03-25","quantity":8,"price":10,"amount":80},{"kind":"rent","class":"deep","from":"2027-03-26","through":"2027-11-05","quantity":225,"price":2,"amount":450},{"kind":"retrieval","class":"deep","from":"2027-11-05","through":"2027-11-05","quantity":1,"price":120,"amount":120},{"kind":"rent","class":"disk","from":"2027-11-06","through":"2027-11-19","quantity":14,"price":10,"amount":140},{"kind":"rent","class":"slow","from":"2027-11-20","through":"2027-11-25","quantity":6,"price":5,"amount":30},{"kind":"rent","class":"deep","from":"2027-11-26","through":"2029-03-19","quantity":480,"price":2,"amount":960}]}
/bill/files/06649ea6f21bd93f0d0db3fde1f2bd4a?through=2029-06-27 {"id":"06649ea6f21bd93f0d0db3fde1f2bd4a","name":"ladder-instant","size":3000,"total":6273,"charges":[{"kind":"rent","class":"ssd","from":"2027-01-09","through":"2027-01-10","quantity":2,"price":36,"amount":72},{"kind":"rent","class":"slow","from":"2027-01-11","through":"2027-01-19","quantity":9,"price":15,"amount":135},{"kind":"rent","class":"deep","from":"2027-01-20","through":"2027-06-08","quantity":140,"price":6,"amount":840},{"kind":"retrieval","class":"deep","from":"2027-06-08","through":"2027-06-08","quantity":1,"price":360,"amount":360},{"kind":"rent","class":"disk","from":"2027-06-09","through":"2027-06-21","quantity":13,"price":30,"amount":390},{"kind":"rent","class":"slow","from":"2027-06-22","through":"2027-06-27","quantity":6,"price":15,"amount":90},{"kind":"rent","class":"deep","from":"2027-06-28","through":"2029-06-27","quantity":731,"price":6,"amount":4386}]}
