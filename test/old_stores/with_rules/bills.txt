/bill/files/06649ce7054148e46a7c381c264dd231?through=2027-01-19 {"id":"06649ce7054148e46a7c381c264dd231","name":"tape-idle","size":5,"total":27,"charges":[{"kind":"rent","class":"hot","from":"2027-01-09","through":"2027-01-11","quantity":3,"price":9,"amount":27},{"kind":"rent","class":"tape","from":"2027-01-12","through":"2027-01-19","quantity":8,"price":0,"amount":0}]}
/bill?from=2027-01-29&through=2027-03-10 {"total":13927,"lines":[{"class":"cool","kind":"rent","amount":1080},{"class":"archive","kind":"rent","amount":2},{"class":"archive","kind":"early_leave","amount":326},{"class":"archive","kind":"retrieval","amount":5000},{"class":"hot","kind":"rent","amount":4440},{"class":"cool","kind":"retrieval","amount":400},{"class":"cold","kind":"rent","amount":492},{"class":"tape","kind":"rent","amount":0},{"class":"vault","kind":"rent","amount":103},{"class":"vault","kind":"retrieval","amount":164},{"class":"shelf","kind":"rent","amount":84},{"class":"slow","kind":"rent","amount":190},{"class":"deep","kind":"rent","amount":450},{"class":"deep","kind":"early_leave","amount":36},{"class":"deep","kind":"retrieval","amount":600},{"class":"ssd","kind":"rent","amount":360},{"class":"disk","kind":"rent","amount":200}]}
/bill?through=2029-06-27 {"total":110578,"lines":[{"class":"hot","kind":"rent","amount":57708},{"class":"cool","kind":"rent","amount":5490},{"class":"archive","kind":"rent","amount":2804},{"class":"archive","kind":"early_leave","amount":326},{"class":"archive","kind":"retrieval","amount":10000},{"class":"cool","kind":"retrieval","amount":400},{"class":"cold","kind":"rent","amount":9820},{"class":"cold","kind":"retrieval","amount":4200},{"class":"tape","kind":"rent","amount":0},{"class":"shelf","kind":"rent","amount":201},{"class":"vault","kind":"rent","amount":3122},{"class":"vault","kind":"retrieval","amount":246},{"class":"ssd","kind":"rent","amount":672},{"class":"slow","kind":"rent","amount":805},{"class":"deep","kind":"rent","amount":11818},{"class":"deep","kind":"early_leave","amount":36},{"class":"deep","kind":"retrieval","amount":1320},{"class":"disk","kind":"rent","amount":1270},{"class":"disk","kind":"early_leave","amount":240},{"class":"disk","kind":"retrieval","amount":8},{"class":"slow","kind":"early_leave","amount":25},{"class":"slow","kind":"retrieval","amount":67}]}
/bill/files/06649ce70525f147001183594cac00b1?through=2029-06-27 {"id":"06649ce70525f147001183594cac00b1","name":"standard-idle","size":5,"total":1940,"charges":[{"kind":"rent","class":"hot","from":"2027-01-09","through":"2027-01-21","quantity":13,"price":20,"amount":260},{"kind":"rent","class":"cool","from":"2027-01-22","through":"2027-04-19","quantity":88,"price":10,"amount":880},{"kind":"rent","class":"archive","from":"2027-04-20","through":"2029-06-27","quantity":800,"price":1,"amount":800}]}
/bill/files/06649ce7052dc0a63ded25ea0d80a0c6?through=2029-06-27 {"id":"06649ce7052dc0a63ded25ea0d80a0c6","name":"standard-used","size":1025,"total":16620,"charges":[{"kind":"rent","class":"hot","from":"2027-01-09","through":"2027-01-12","quantity":4,"price":40,"amount":160},{"kind":"rent","class":"archive","from":"2027-01-13","through":"2027-01-29","quantity":17,"price":2,"amount":34},{"kind":"early_leave","class":"archive","from":"2027-01-29","through":"2027-01-29","quantity":163,"price":2,"amount":326},{"kind":"retrieval","class":"archive","from":"2027-01-29","through":"2027-01-29","quantity":1,"price":5000,"amount":5000},{"kind":"rent","class":"hot","from":"2027-01-30","through":"2027-04-05","quantity":66,"price":40,"amount":2640},{"kind":"rent","class":"cool","from":"2027-04-06","through":"2027-05-05","quantity":30,"price":20,"amount":600},{"kind":"rent","class":"archive","from":"2027-05-06","through":"2028-12-09","quantity":584,"price":2,"amount":1168},{"kind":"retrieval","class":"archive","from":"2028-12-09","through":"2028-12-09","quantity":1,"price":5000,"amount":5000},{"kind":"rent","class":"hot","from":"2028-12-10","through":"2029-01-12","quantity":34,"price":40,"amount":1360},{"kind":"rent","class":"archive","from":"2029-01-13","through":"2029-06-27","quantity":166,"price":2,"amount":332}]}
/bill/files/06649ce70531a88fbe8b99c6816c40c6?through=2029-06-27 {"id":"06649ce70531a88fbe8b99c6816c40c6","name":"standard-deleted","size":0,"total":590,"charges":[{"kind":"rent","class":"hot","from":"2027-01-09","through":"2027-01-21","quantity":13,"price":20,"amount":260},{"kind":"rent","class":"cool","from":"2027-01-22","through":"2027-02-23","quantity":33,"price":10,"amount":330}]}
/bill/files/06649ce705359099027f292aadfd450e?through=2029-06-27 {"id":"06649ce705359099027f292aadfd450e","name":"standard-marked","size":1024,"total":5594,"charges":[{"kind":"rent","class":"hot","from":"2027-01-09","through":"2027-01-23","quantity":15,"price":20,"amount":300},{"kind":"rent","class":"cool","from":"2027-01-24","through":"2027-03-10","quantity":46,"price":10,"amount":460},{"kind":"retrieval","class":"cool","from":"2027-03-10","through":"2027-03-10","quantity":1,"price":400,"amount":400},{"kind":"rent","class":"hot","from":"2027-03-11","through":"2027-04-19","quantity":40,"price":20,"amount":800},{"kind":"rent","class":"cool","from":"2027-04-20","through":"2027-07-22","quantity":94,"price":10,"amount":940},{"kind":"rent","class":"cold","from":"2027-07-23","through":"2027-11-05","quantity":106,"price":4,"amount":424},{"kind":"retrieval","class":"cold","from":"2027-11-05","through":"2027-11-05","quantity":1,"price":1200,"amount":1200},{"kind":"rent","class":"hot","from":"2027-11-06","through":"2027-12-05","quantity":30,"price":20,"amount":600},{"kind":"rent","class":"archive","from":"2027-12-06","through":"2029-03-19","quantity":470,"price":1,"amount":470}]}
/bill/files/06649ce7053d60738bdf6e6fac4bafb4?through=2029-06-27 {"id":"06649ce7053d60738bdf6e6fac4bafb4","name":"standard-instant","size":3000,"total":17196,"charges":[{"kind":"rent","class":"hot","from":"2027-01-09","through":"2027-01-16","quantity":8,"price":60,"amount":480},{"kind":"rent","class":"cold","from":"2027-01-17","through":"2027-06-08","quantity":143,"price":12,"amount":1716},{"kind":"retrieval","class":"cold","from":"2027-06-08","through":"2027-06-08","quantity":1,"price":3000,"amount":3000},{"kind":"rent","class":"hot","from":"2027-06-09","through":"2027-07-12","quantity":34,"price":60,"amount":2040},{"kind":"rent","class":"cool","from":"2027-07-13","through":"2027-09-26","quantity":76,"price":30,"amount":2280},{"kind":"rent","class":"cold","from":"2027-09-27","through":"2029-06-27","quantity":640,"price":12,"amount":7680}]}
/bill/files/06649ce7054148e46a7c381c264dd231?through=2029-06-27 {"id":"06649ce7054148e46a7c381c264dd231","name":"tape-idle","size":5,"total":27,"charges":[{"kind":"rent","class":"hot","from":"2027-01-09","through":"2027-01-11","quantity":3,"price":9,"amount":27},{"kind":"rent","class":"tape","from":"2027-01-12","through":"2029-06-27","quantity":898,"price":0,"amount":0}]}
/bill/files/06649ce7054530349da5cdba739f0497?through=2029-06-27 {"id":"06649ce7054530349da5cdba739f0497","name":"tape-used","size":1025,"total":252,"charges":[{"kind":"rent","class":"hot","from":"2027-01-09","through":"2027-01-12","quantity":4,"price":18,"amount":72},{"kind":"rent","class":"tape","from":"2027-01-13","through":"2027-01-29","quantity":17,"price":0,"amount":0},{"kind":"rent","class":"hot","from":"2027-01-30","through":"2027-01-31","quantity":2,"price":18,"amount":36},{"kind":"rent","class":"tape","from":"2027-02-01","through":"2027-02-28","quantity":28,"price":0,"amount":0},{"kind":"rent","class":"hot","from":"2027-03-01","through":"2027-03-03","quantity":3,"price":18,"amount":54},{"kind":"rent","class":"tape","from":"2027-03-04","through":"2028-12-09","quantity":647,"price":0,"amount":0},{"kind":"rent","class":"hot","from":"2028-12-10","through":"2028-12-12","quantity":3,"price":18,"amount":54},{"kind":"rent","class":"tape","from":"2028-12-13","through":"2028-12-13","quantity":1,"price":0,"amount":0},{"kind":"rent","class":"hot","from":"2028-12-14","through":"2028-12-15","quantity":2,"price":18,"amount":36},{"kind":"rent","class":"tape","from":"2028-12-16","through":"2029-06-27","quantity":194,"price":0,"amount":0}]}
/bill/files/06649ce7054d0018fcf0d2fe34cc85e8?through=2029-06-27 {"id":"06649ce7054d0018fcf0d2fe34cc85e8","name":"tape-deleted","size":0,"total":27,"charges":[{"kind":"rent","class":"hot","from":"2027-01-09","through":"2027-01-11","quantity":3,"price":9,"amount":27},{"kind":"rent","class":"tape","from":"2027-01-12","through":"2027-02-23","quantity":43,"price":0,"amount":0}]}
/bill/files/06649ce70550e8d5c8edaf574e66df1e?through=2029-06-27 {"id":"06649ce70550e8d5c8edaf574e66df1e","name":"tape-marked","size":1024,"total":2727,"charges":[{"kind":"rent","class":"hot","from":"2027-01-09","through":"2027-11-07","quantity":303,"price":9,"amount":2727},{"kind":"rent","class":"tape","from":"2027-11-08","through":"2029-03-19","quantity":498,"price":0,"amount":0}]}
/bill/files/06649ce70554d066b0d6a13d50e8384c?through=2029-06-27 {"id":"06649ce70554d066b0d6a13d50e8384c","name":"tape-instant","size":3000,"total":24327,"charges":[{"kind":"rent","class":"hot","from":"2027-01-09","through":"2029-06-27","quantity":901,"price":27,"amount":24327}]}
/bill/files/06649ce7055ca0ab9a40f12446acb1de?through=2029-06-27 {"id":"06649ce7055ca0ab9a40f12446acb1de","name":"vault-idle","size":5,"total":933,"charges":[{"kind":"rent","class":"hot","from":"2027-01-09","through":"2027-01-13","quantity":5,"price":7,"amount":35},{"kind":"rent","class":"shelf","from":"2027-01-14","through":"2027-01-14","quantity":1,"price":3,"amount":3},{"kind":"rent","class":"vault","from":"2027-01-15","through":"2029-06-27","quantity":895,"price":1,"amount":895}]}
/bill/files/06649ce7056088b9d3e322a6e1a3966f?through=2029-06-27 {"id":"06649ce7056088b9d3e322a6e1a3966f","name":"vault-used","size":1025,"total":2436,"charges":[{"kind":"rent","class":"hot","from":"2027-01-09","through":"2027-01-14","quantity":6,"price":14,"amount":84},{"kind":"rent","class":"shelf","from":"2027-01-15","through":"2027-01-15","quantity":1,"price":6,"amount":6},{"kind":"rent","class":"vault","from":"2027-01-16","through":"2027-01-29","quantity":14,"price":2,"amount":28},{"kind":"retrieval","class":"vault","from":"2027-01-29","through":"2027-01-29","quantity":1,"price":82,"amount":82},{"kind":"rent","class":"hot","from":"2027-01-30","through":"2027-02-02","quantity":4,"price":14,"amount":56},{"kind":"rent","class":"shelf","from":"2027-02-03","through":"2027-02-11","quantity":9,"price":6,"amount":54},{"kind":"rent","class":"vault","from":"2027-02-12","through":"2027-02-28","quantity":17,"price":2,"amount":34},{"kind":"retrieval","class":"vault","from":"2027-02-28","through":"2027-02-28","quantity":1,"price":82,"amount":82},{"kind":"rent","class":"hot","from":"2027-03-01","through":"2027-03-05","quantity":5,"price":14,"amount":70},{"kind":"rent","class":"shelf","from":"2027-03-06","through":"2027-03-14","quantity":9,"price":6,"amount":54},{"kind":"rent","class":"vault","from":"2027-03-15","through":"2028-12-09","quantity":636,"price":2,"amount":1272},{"kind":"retrieval","class":"vault","from":"2028-12-09","through":"2028-12-09","quantity":1,"price":82,"amount":82},{"kind":"rent","class":"hot","from":"2028-12-10","through":"2028-12-17","quantity":8,"price":14,"amount":112},{"kind":"rent","class":"shelf","from":"2028-12-18","through":"2028-12-26","quantity":9,"price":6,"amount":54},{"kind":"rent","class":"vault","from":"2028-12-27","through":"2029-06-27","quantity":183,"price":2,"amount":366}]}
/bill/files/06649ce7056470259243b2605fa05846?through=2029-06-27 {"id":"06649ce7056470259243b2605fa05846","name":"vault-deleted","size":0,"total":78,"charges":[{"kind":"rent","class":"hot","from":"2027-01-09","through":"2027-01-13","quantity":5,"price":7,"amount":35},{"kind":"rent","class":"shelf","from":"2027-01-14","through":"2027-01-14","quantity":1,"price":3,"amount":3},{"kind":"rent","class":"vault","from":"2027-01-15","through":"2027-02-23","quantity":40,"price":1,"amount":40}]}
/bill/files/06649ce7056858107c7b0b76aeb443b3?through=2029-06-27 {"id":"06649ce7056858107c7b0b76aeb443b3","name":"vault-marked","size":1024,"total":2649,"charges":[{"kind":"rent","class":"hot","from":"2027-01-09","through":"2027-11-09","quantity":305,"price":7,"amount":2135},{"kind":"rent","class":"shelf","from":"2027-11-10","through":"2027-11-18","quantity":9,"price":3,"amount":27},{"kind":"rent","class":"vault","from":"2027-11-19","through":"2029-03-19","quantity":487,"price":1,"amount":487}]}
/bill/files/06649ce7056c403f2d2fe39ecfb68e7f?through=2029-06-27 {"id":"06649ce7056c403f2d2fe39ecfb68e7f","name":"vault-instant","size":3000,"total":18921,"charges":[{"kind":"rent","class":"hot","from":"2027-01-09","through":"2029-06-27","quantity":901,"price":21,"amount":18921}]}
/bill/files/06649ce7057410e251812671f849c916?through=2029-06-27 {"id":"06649ce7057410e251812671f849c916","name":"ladder-idle","size":5,"total":1933,"charges":[{"kind":"rent","class":"ssd","from":"2027-01-09","through":"2027-01-10","quantity":2,"price":12,"amount":24},{"kind":"rent","class":"slow","from":"2027-01-11","through":"2027-02-16","quantity":37,"price":5,"amount":185},{"kind":"rent","class":"deep","from":"2027-02-17","through":"2029-06-27","quantity":862,"price":2,"amount":1724}]}
/bill/files/06649ce70577f8c8dff31f9553ba7e11?through=2029-06-27 {"id":"06649ce70577f8c8dff31f9553ba7e11","name":"ladder-used","size":1025,"total":5564,"charges":[{"kind":"rent","class":"ssd","from":"2027-01-09","through":"2027-01-11","quantity":3,"price":24,"amount":72},{"kind":"rent","class":"slow","from":"2027-01-12","through":"2027-01-19","quantity":8,"price":10,"amount":80},{"kind":"rent","class":"deep","from":"2027-01-20","through":"2027-01-29","quantity":10,"price":4,"amount":40},{"kind":"early_leave","class":"deep","from":"2027-01-29","through":"2027-01-29","quantity":5,"price":4,"amount":20},{"kind":"retrieval","class":"deep","from":"2027-01-29","through":"2027-01-29","quantity":1,"price":240,"amount":240},{"kind":"rent","class":"ssd","from":"2027-01-30","through":"2027-02-05","quantity":7,"price":24,"amount":168},{"kind":"rent","class":"disk","from":"2027-02-06","through":"2027-02-13","quantity":8,"price":20,"amount":160},{"kind":"rent","class":"deep","from":"2027-02-14","through":"2027-02-28","quantity":15,"price":4,"amount":60},{"kind":"retrieval","class":"deep","from":"2027-02-28","through":"2027-02-28","quantity":1,"price":240,"amount":240},{"kind":"rent","class":"ssd","from":"2027-03-01","through":"2027-03-08","quantity":8,"price":24,"amount":192},{"kind":"rent","class":"disk","from":"2027-03-09","through":"2027-03-16","quantity":8,"price":20,"amount":160},{"kind":"rent","class":"deep","from":"2027-03-17","through":"2028-12-09","quantity":634,"price":4,"amount":2536},{"kind":"retrieval","class":"deep","from":"2028-12-09","through":"2028-12-09","quantity":1,"price":240,"amount":240},{"kind":"rent","class":"disk","from":"2028-12-10","through":"2028-12-10","quantity":1,"price":20,"amount":20},{"kind":"early_leave","class":"disk","from":"2028-12-10","through":"2028-12-10","quantity":7,"price":20,"amount":140},{"kind":"retrieval","class":"disk","from":"2028-12-10","through":"2028-12-10","quantity":1,"price":4,"amount":4},{"kind":"rent","class":"disk","from":"2028-12-11","through":"2028-12-13","quantity":3,"price":20,"amount":60},{"kind":"early_leave","class":"disk","from":"2028-12-13","through":"2028-12-13","quantity":5,"price":20,"amount":100},{"kind":"retrieval","class":"disk","from":"2028-12-13","through":"2028-12-13","quantity":1,"price":4,"amount":4},{"kind":"rent","class":"disk","from":"2028-12-14","through":"2028-12-26","quantity":13,"price":20,"amount":260},{"kind":"rent","class":"slow","from":"2028-12-27","through":"2029-01-01","quantity":6,"price":10,"amount":60},{"kind":"rent","class":"deep","from":"2029-01-02","through":"2029-06-27","quantity":177,"price":4,"amount":708}]}
/bill/files/06649ce7057be00983cb821a649d2e1b?through=2029-06-27 {"id":"06649ce7057be00983cb821a649d2e1b","name":"ladder-deleted","size":0,"total":239,"charges":[{"kind":"rent","class":"ssd","from":"2027-01-09","through":"2027-01-10","quantity":2,"price":12,"amount":24},{"kind":"rent","class":"slow","from":"2027-01-11","through":"2027-02-16","quantity":37,"price":5,"amount":185},{"kind":"rent","class":"deep","from":"2027-02-17","through":"2027-02-23","quantity":7,"price":2,"amount":14},{"kind":"early_leave","class":"deep","from":"2027-02-23","through":"2027-02-23","quantity":8,"price":2,"amount":16}]}
/bill/files/06649ce7057fc807a5332d40d211e2c8?through=2029-06-27 {"id":"06649ce7057fc807a5332d40d211e2c8","name":"ladder-marked","size":1024,"total":2252,"charges":[{"kind":"rent","class":"ssd","from":"2027-01-09","through":"2027-01-10","quantity":2,"price":12,"amount":24},{"kind":"rent","class":"slow","from":"2027-01-11","through":"2027-01-11","quantity":1,"price":5,"amount":5},{"kind":"early_leave","class":"slow","from":"2027-01-11","through":"2027-01-11","quantity":5,"price":5,"amount":25},{"kind":"retrieval","class":"slow","from":"2027-01-11","through":"2027-01-11","quantity":1,"price":67,"amount":67},{"kind":"rent","class":"ssd","from":"2027-01-12","through":"2027-01-12","quantity":1,"price":12,"amount":12},{"kind":"rent","class":"slow","from":"2027-01-13","through":"2027-01-19","quantity":7,"price":5,"amount":35},{"kind":"rent","class":"deep","from":"2027-01-20","through":"2027-03-10","quantity":50,"price":2,"amount":100},{"kind":"retrieval","class":"deep","from":"2027-03-10","through":"2027-03-10","quantity":1,"price":120,"amount":120},{"kind":"rent","class":"ssd","from":"2027-03-11","through":"2027-03-17","quantity":7,"price":12,"amount":84},{"kind":"rent","class":"disk","from":"2027-03-18","through":"2027-03-25","quantity":8,"price":10,"amount":80},{"kind":"rent","class":"deep","from":"2027-03-26","through":"2027-11-05","quantity":225,"price":2,"amount":450},{"kind":"retrieval","class":"deep","from":"2027-11-05","through":"2027-11-05","quantity":1,"price":120,"amount":120},{"kind":"rent","class":"disk","from":"2027-11-06","through":"2027-11-19","quantity":14,"price":10,"amount":140},{"kind":"rent","class":"slow","from":"2027-11-20","through":"2027-11-25","quantity":6,"price":5,"amount":30},{"kind":"rent","class":"deep","from":"2027-11-26","through":"2029-03-19","quantity":480,"price":2,"amount":960}]}
/bill/files/06649ce70583b0c33af0218aa672f144?through=2029-06-27 {"id":"06649ce70583b0c33af0218aa672f144","name":"ladder-instant","size":3000,"total":6273,"charges":[{"kind":"rent","class":"ssd","from":"2027-01-09","through":"2027-01-10","quantity":2,"price":36,"amount":72},{"kind":"rent","class":"slow","from":"2027-01-11","through":"2027-01-19","quantity":9,"price":15,"amount":135},{"kind":"rent","class":"deep","from":"2027-01-20","through":"2027-06-08","quantity":140,"price":6,"amount":840},{"kind":"retrieval","class":"deep","from":"2027-06-08","through":"2027-06-08","quantity":1,"price":360,"amount":360},{"kind":"rent","class":"disk","from":"2027-06-09","through":"2027-06-21","quantity":13,"price":30,"amount":390},{"kind":"rent","class":"slow","from":"2027-06-22","through":"2027-06-27","quantity":6,"price":15,"amount":90},{"kind":"rent","class":"deep","from":"2027-06-28","through":"2029-06-27","quantity":731,"price":6,"amount":4386}]}
