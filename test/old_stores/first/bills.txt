/bill/files/06649a8fbff880ef748963e110a147d6?through=2027-01-19 {"id":"06649a8fbff880ef748963e110a147d6","name":"tape-idle","size":5,"total":27,"charges":[{"kind":"rent","class":"hot","from":"2027-01-09","through":"2027-01-11","quantity":3,"price":9,"amount":27},{"kind":"rent","class":"tape","from":"2027-01-12","through":"2027-01-19","quantity":8,"price":0,"amount":0}]}
/bill?from=2027-01-29&through=2027-03-10 {"total":10741,"lines":[{"class":"hot","kind":"rent","amount":6680},{"class":"cool","kind":"rent","amount":1210},{"class":"cool","kind":"early_leave","amount":370},{"class":"cool","kind":"retrieval","amount":400},{"class":"tape","kind":"rent","amount":0},{"class":"vault","kind":"rent","amount":103},{"class":"vault","kind":"retrieval","amount":164},{"class":"shelf","kind":"rent","amount":84},{"class":"deep","kind":"rent","amount":526},{"class":"deep","kind":"early_leave","amount":44},{"class":"deep","kind":"retrieval","amount":600},{"class":"ssd","kind":"rent","amount":360},{"class":"disk","kind":"rent","amount":200}]}
/bill?through=2029-06-27 {"total":119946,"lines":[{"class":"hot","kind":"rent","amount":62088},{"class":"cool","kind":"rent","amount":10890},{"class":"cold","kind":"rent","amount":15468},{"class":"archive","kind":"rent","amount":633},{"class":"archive","kind":"early_leave","amount":28},{"class":"archive","kind":"retrieval","amount":5000},{"class":"cool","kind":"early_leave","amount":370},{"class":"cool","kind":"retrieval","amount":400},{"class":"cold","kind":"retrieval","amount":4200},{"class":"cold","kind":"early_leave","amount":600},{"class":"tape","kind":"rent","amount":0},{"class":"shelf","kind":"rent","amount":297},{"class":"vault","kind":"rent","amount":3090},{"class":"vault","kind":"retrieval","amount":246},{"class":"ssd","kind":"rent","amount":1860},{"class":"disk","kind":"rent","amount":1520},{"class":"deep","kind":"rent","amount":11892},{"class":"deep","kind":"early_leave","amount":44},{"class":"deep","kind":"retrieval","amount":1320}]}
/bill/files/06649a8fbfc9a14dbd4b783b938462e9?through=2029-06-27 {"id":"06649a8fbfc9a14dbd4b783b938462e9","name":"standard-idle","size":5,"total":3921,"charges":[{"kind":"rent","class":"hot","from":"2027-01-09","through":"2027-02-18","quantity":41,"price":20,"amount":820},{"kind":"rent","class":"cool","from":"2027-02-19","through":"2027-05-23","quantity":94,"price":10,"amount":940},{"kind":"rent","class":"cold","from":"2027-05-24","through":"2028-08-30","quantity":465,"price":4,"amount":1860},{"kind":"rent","class":"archive","from":"2028-08-31","through":"2029-06-27","quantity":301,"price":1,"amount":301}]}
/bill/files/06649a8fbfd170343a039f4a2508d1a0?through=2029-06-27 {"id":"06649a8fbfd170343a039f4a2508d1a0","name":"standard-used","size":1025,"total":17240,"charges":[{"kind":"rent","class":"hot","from":"2027-01-09","through":"2027-04-05","quantity":87,"price":40,"amount":3480},{"kind":"rent","class":"cool","from":"2027-04-06","through":"2027-06-26","quantity":82,"price":20,"amount":1640},{"kind":"rent","class":"cold","from":"2027-06-27","through":"2028-06-26","quantity":366,"price":8,"amount":2928},{"kind":"rent","class":"archive","from":"2028-06-27","through":"2028-12-09","quantity":166,"price":2,"amount":332},{"kind":"early_leave","class":"archive","from":"2028-12-09","through":"2028-12-09","quantity":14,"price":2,"amount":28},{"kind":"retrieval","class":"archive","from":"2028-12-09","through":"2028-12-09","quantity":1,"price":5000,"amount":5000},{"kind":"rent","class":"hot","from":"2028-12-10","through":"2029-01-17","quantity":39,"price":40,"amount":1560},{"kind":"rent","class":"cool","from":"2029-01-18","through":"2029-04-09","quantity":82,"price":20,"amount":1640},{"kind":"rent","class":"cold","from":"2029-04-10","through":"2029-06-27","quantity":79,"price":8,"amount":632}]}
/bill/files/06649a8fbfe110870cefb725ae227136?through=2029-06-27 {"id":"06649a8fbfe110870cefb725ae227136","name":"standard-deleted","size":0,"total":1120,"charges":[{"kind":"rent","class":"hot","from":"2027-01-09","through":"2027-02-18","quantity":41,"price":20,"amount":820},{"kind":"rent","class":"cool","from":"2027-02-19","through":"2027-02-23","quantity":5,"price":10,"amount":50},{"kind":"early_leave","class":"cool","from":"2027-02-23","through":"2027-02-23","quantity":25,"price":10,"amount":250}]}
/bill/files/06649a8fbfecc89a113567b8465a73a3?through=2029-06-27 {"id":"06649a8fbfecc89a113567b8465a73a3","name":"standard-marked","size":1024,"total":8128,"charges":[{"kind":"rent","class":"hot","from":"2027-01-09","through":"2027-02-20","quantity":43,"price":20,"amount":860},{"kind":"rent","class":"cool","from":"2027-02-21","through":"2027-03-10","quantity":18,"price":10,"amount":180},{"kind":"early_leave","class":"cool","from":"2027-03-10","through":"2027-03-10","quantity":12,"price":10,"amount":120},{"kind":"retrieval","class":"cool","from":"2027-03-10","through":"2027-03-10","quantity":1,"price":400,"amount":400},{"kind":"rent","class":"hot","from":"2027-03-11","through":"2027-04-19","quantity":40,"price":20,"amount":800},{"kind":"rent","class":"cool","from":"2027-04-20","through":"2027-07-22","quantity":94,"price":10,"amount":940},{"kind":"rent","class":"cold","from":"2027-07-23","through":"2027-11-05","quantity":106,"price":4,"amount":424},{"kind":"retrieval","class":"cold","from":"2027-11-05","through":"2027-11-05","quantity":1,"price":1200,"amount":1200},{"kind":"rent","class":"hot","from":"2027-11-06","through":"2027-12-15","quantity":40,"price":20,"amount":800},{"kind":"rent","class":"cool","from":"2027-12-16","through":"2028-03-18","quantity":94,"price":10,"amount":940},{"kind":"rent","class":"cold","from":"2028-03-19","through":"2029-03-19","quantity":366,"price":4,"amount":1464}]}
/bill/files/06649a8fbff0b0a371e0a0ab28bcc833?through=2029-06-27 {"id":"06649a8fbff0b0a371e0a0ab28bcc833","name":"standard-instant","size":3000,"total":20460,"charges":[{"kind":"rent","class":"hot","from":"2027-01-09","through":"2027-02-12","quantity":35,"price":60,"amount":2100},{"kind":"rent","class":"cool","from":"2027-02-13","through":"2027-04-29","quantity":76,"price":30,"amount":2280},{"kind":"rent","class":"cold","from":"2027-04-30","through":"2027-06-08","quantity":40,"price":12,"amount":480},{"kind":"early_leave","class":"cold","from":"2027-06-08","through":"2027-06-08","quantity":50,"price":12,"amount":600},{"kind":"retrieval","class":"cold","from":"2027-06-08","through":"2027-06-08","quantity":1,"price":3000,"amount":3000},{"kind":"rent","class":"hot","from":"2027-06-09","through":"2027-07-12","quantity":34,"price":60,"amount":2040},{"kind":"rent","class":"cool","from":"2027-07-13","through":"2027-09-26","quantity":76,"price":30,"amount":2280},{"kind":"rent","class":"cold","from":"2027-09-27","through":"2029-06-27","quantity":640,"price":12,"amount":7680}]}
/bill/files/06649a8fbff880ef748963e110a147d6?through=2029-06-27 {"id":"06649a8fbff880ef748963e110a147d6","name":"tape-idle","size":5,"total":27,"charges":[{"kind":"rent","class":"hot","from":"2027-01-09","through":"2027-01-11","quantity":3,"price":9,"amount":27},{"kind":"rent","class":"tape","from":"2027-01-12","through":"2029-06-27","quantity":898,"price":0,"amount":0}]}
/bill/files/06649a8fbffc685130b67350658f7f42?through=2029-06-27 {"id":"06649a8fbffc685130b67350658f7f42","name":"tape-used","size":1025,"total":252,"charges":[{"kind":"rent","class":"hot","from":"2027-01-09","through":"2027-01-12","quantity":4,"price":18,"amount":72},{"kind":"rent","class":"tape","from":"2027-01-13","through":"2027-01-29","quantity":17,"price":0,"amount":0},{"kind":"rent","class":"hot","from":"2027-01-30","through":"2027-01-31","quantity":2,"price":18,"amount":36},{"kind":"rent","class":"tape","from":"2027-02-01","through":"2027-02-28","quantity":28,"price":0,"amount":0},{"kind":"rent","class":"hot","from":"2027-03-01","through":"2027-03-03","quantity":3,"price":18,"amount":54},{"kind":"rent","class":"tape","from":"2027-03-04","through":"2028-12-09","quantity":647,"price":0,"amount":0},{"kind":"rent","class":"hot","from":"2028-12-10","through":"2028-12-12","quantity":3,"price":18,"amount":54},{"kind":"rent","class":"tape","from":"2028-12-13","through":"2028-12-13","quantity":1,"price":0,"amount":0},{"kind":"rent","class":"hot","from":"2028-12-14","through":"2028-12-15","quantity":2,"price":18,"amount":36},{"kind":"rent","class":"tape","from":"2028-12-16","through":"2029-06-27","quantity":194,"price":0,"amount":0}]}
/bill/files/06649a8fc000504a2807c0da78c7b352?through=2029-06-27 {"id":"06649a8fc000504a2807c0da78c7b352","name":"tape-deleted","size":0,"total":27,"charges":[{"kind":"rent","class":"hot","from":"2027-01-09","through":"2027-01-11","quantity":3,"price":9,"amount":27},{"kind":"rent","class":"tape","from":"2027-01-12","through":"2027-02-23","quantity":43,"price":0,"amount":0}]}
/bill/files/06649a8fc0043869e8f60d5a29b0ff24?through=2029-06-27 {"id":"06649a8fc0043869e8f60d5a29b0ff24","name":"tape-marked","size":1024,"total":2727,"charges":[{"kind":"rent","class":"hot","from":"2027-01-09","through":"2027-11-07","quantity":303,"price":9,"amount":2727},{"kind":"rent","class":"tape","from":"2027-11-08","through":"2029-03-19","quantity":498,"price":0,"amount":0}]}
/bill/files/06649a8fc008205b02f47c2e797f09ab?through=2029-06-27 {"id":"06649a8fc008205b02f47c2e797f09ab","name":"tape-instant","size":3000,"total":24327,"charges":[{"kind":"rent","class":"hot","from":"2027-01-09","through":"2029-06-27","quantity":901,"price":27,"amount":24327}]}
/bill/files/06649a8fc00c08f0a28fcc33846a1319?through=2029-06-27 {"id":"06649a8fc00c08f0a28fcc33846a1319","name":"vault-idle","size":5,"total":949,"charges":[{"kind":"rent","class":"hot","from":"2027-01-09","through":"2027-01-13","quantity":5,"price":7,"amount":35},{"kind":"rent","class":"shelf","from":"2027-01-14","through":"2027-01-22","quantity":9,"price":3,"amount":27},{"kind":"rent","class":"vault","from":"2027-01-23","through":"2029-06-27","quantity":887,"price":1,"amount":887}]}
/bill/files/06649a8fc00ff01af30c101656cd43e7?through=2029-06-27 {"id":"06649a8fc00ff01af30c101656cd43e7","name":"vault-used","size":1025,"total":2468,"charges":[{"kind":"rent","class":"hot","from":"2027-01-09","through":"2027-01-14","quantity":6,"price":14,"amount":84},{"kind":"rent","class":"shelf","from":"2027-01-15","through":"2027-01-23","quantity":9,"price":6,"amount":54},{"kind":"rent","class":"vault","from":"2027-01-24","through":"2027-01-29","quantity":6,"price":2,"amount":12},{"kind":"retrieval","class":"vault","from":"2027-01-29","through":"2027-01-29","quantity":1,"price":82,"amount":82},{"kind":"rent","class":"hot","from":"2027-01-30","through":"2027-02-02","quantity":4,"price":14,"amount":56},{"kind":"rent","class":"shelf","from":"2027-02-03","through":"2027-02-11","quantity":9,"price":6,"amount":54},{"kind":"rent","class":"vault","from":"2027-02-12","through":"2027-02-28","quantity":17,"price":2,"amount":34},{"kind":"retrieval","class":"vault","from":"2027-02-28","through":"2027-02-28","quantity":1,"price":82,"amount":82},{"kind":"rent","class":"hot","from":"2027-03-01","through":"2027-03-05","quantity":5,"price":14,"amount":70},{"kind":"rent","class":"shelf","from":"2027-03-06","through":"2027-03-14","quantity":9,"price":6,"amount":54},{"kind":"rent","class":"vault","from":"2027-03-15","through":"2028-12-09","quantity":636,"price":2,"amount":1272},{"kind":"retrieval","class":"vault","from":"2028-12-09","through":"2028-12-09","quantity":1,"price":82,"amount":82},{"kind":"rent","class":"hot","from":"2028-12-10","through":"2028-12-17","quantity":8,"price":14,"amount":112},{"kind":"rent","class":"shelf","from":"2028-12-18","through":"2028-12-26","quantity":9,"price":6,"amount":54},{"kind":"rent","class":"vault","from":"2028-12-27","through":"2029-06-27","quantity":183,"price":2,"amount":366}]}
/bill/files/06649a8fc013d8bee1d48f5a67e96b79?through=2029-06-27 {"id":"06649a8fc013d8bee1d48f5a67e96b79","name":"vault-deleted","size":0,"total":94,"charges":[{"kind":"rent","class":"hot","from":"2027-01-09","through":"2027-01-13","quantity":5,"price":7,"amount":35},{"kind":"rent","class":"shelf","from":"2027-01-14","through":"2027-01-22","quantity":9,"price":3,"amount":27},{"kind":"rent","class":"vault","from":"2027-01-23","through":"2027-02-23","quantity":32,"price":1,"amount":32}]}
/bill/files/06649a8fc017c0a2abb6483a8a7d7818?through=2029-06-27 {"id":"06649a8fc017c0a2abb6483a8a7d7818","name":"vault-marked","size":1024,"total":2649,"charges":[{"kind":"rent","class":"hot","from":"2027-01-09","through":"2027-11-09","quantity":305,"price":7,"amount":2135},{"kind":"rent","class":"shelf","from":"2027-11-10","through":"2027-11-18","quantity":9,"price":3,"amount":27},{"kind":"rent","class":"vault","from":"2027-11-19","through":"2029-03-19","quantity":487,"price":1,"amount":487}]}
/bill/files/06649a8fc01ba805de1a8f6bf03ba8c0?through=2029-06-27 {"id":"06649a8fc01ba805de1a8f6bf03ba8c0","name":"vault-instant","size":3000,"total":18921,"charges":[{"kind":"rent","class":"hot","from":"2027-01-09","through":"2029-06-27","quantity":901,"price":21,"amount":18921}]}
/bill/files/06649a8fc01f905dadbc23ec74db5698?through=2029-06-27 {"id":"06649a8fc01f905dadbc23ec74db5698","name":"ladder-idle","size":5,"total":1946,"charges":[{"kind":"rent","class":"ssd","from":"2027-01-09","through":"2027-01-16","quantity":8,"price":12,"amount":96},{"kind":"rent","class":"disk","from":"2027-01-17","through":"2027-01-24","quantity":8,"price":10,"amount":80},{"kind":"rent","class":"deep","from":"2027-01-25","through":"2029-06-27","quantity":885,"price":2,"amount":1770}]}
/bill/files/06649a8fc01f9110e3c5dd2fce81082f?through=2029-06-27 {"id":"06649a8fc01f9110e3c5dd2fce81082f","name":"ladder-used","size":1025,"total":5580,"charges":[{"kind":"rent","class":"ssd","from":"2027-01-09","through":"2027-01-17","quantity":9,"price":24,"amount":216},{"kind":"rent","class":"disk","from":"2027-01-18","through":"2027-01-25","quantity":8,"price":20,"amount":160},{"kind":"rent","class":"deep","from":"2027-01-26","through":"2027-01-29","quantity":4,"price":4,"amount":16},{"kind":"early_leave","class":"deep","from":"2027-01-29","through":"2027-01-29","quantity":11,"price":4,"amount":44},{"kind":"retrieval","class":"deep","from":"2027-01-29","through":"2027-01-29","quantity":1,"price":240,"amount":240},{"kind":"rent","class":"ssd","from":"2027-01-30","through":"2027-02-05","quantity":7,"price":24,"amount":168},{"kind":"rent","class":"disk","from":"2027-02-06","through":"2027-02-13","quantity":8,"price":20,"amount":160},{"kind":"rent","class":"deep","from":"2027-02-14","through":"2027-02-28","quantity":15,"price":4,"amount":60},{"kind":"retrieval","class":"deep","from":"2027-02-28","through":"2027-02-28","quantity":1,"price":240,"amount":240},{"kind":"rent","class":"ssd","from":"2027-03-01","through":"2027-03-08","quantity":8,"price":24,"amount":192},{"kind":"rent","class":"disk","from":"2027-03-09","through":"2027-03-16","quantity":8,"price":20,"amount":160},{"kind":"rent","class":"deep","from":"2027-03-17","through":"2028-12-09","quantity":634,"price":4,"amount":2536},{"kind":"retrieval","class":"deep","from":"2028-12-09","through":"2028-12-09","quantity":1,"price":240,"amount":240},{"kind":"rent","class":"ssd","from":"2028-12-10","through":"2028-12-20","quantity":11,"price":24,"amount":264},{"kind":"rent","class":"disk","from":"2028-12-21","through":"2028-12-28","quantity":8,"price":20,"amount":160},{"kind":"rent","class":"deep","from":"2028-12-29","through":"2029-06-27","quantity":181,"price":4,"amount":724}]}
/bill/files/06649a8fc02378bdf274dd351c6b3bb3?through=2029-06-27 {"id":"06649a8fc02378bdf274dd351c6b3bb3","name":"ladder-deleted","size":0,"total":236,"charges":[{"kind":"rent","class":"ssd","from":"2027-01-09","through":"2027-01-16","quantity":8,"price":12,"amount":96},{"kind":"rent","class":"disk","from":"2027-01-17","through":"2027-01-24","quantity":8,"price":10,"amount":80},{"kind":"rent","class":"deep","from":"2027-01-25","through":"2027-02-23","quantity":30,"price":2,"amount":60}]}
/bill/files/06649a8fc0276070a266a6c89fc64fb1?through=2029-06-27 {"id":"06649a8fc0276070a266a6c89fc64fb1","name":"ladder-marked","size":1024,"total":2274,"charges":[{"kind":"rent","class":"ssd","from":"2027-01-09","through":"2027-01-18","quantity":10,"price":12,"amount":120},{"kind":"rent","class":"disk","from":"2027-01-19","through":"2027-01-26","quantity":8,"price":10,"amount":80},{"kind":"rent","class":"deep","from":"2027-01-27","through":"2027-03-10","quantity":43,"price":2,"amount":86},{"kind":"retrieval","class":"deep","from":"2027-03-10","through":"2027-03-10","quantity":1,"price":120,"amount":120},{"kind":"rent","class":"ssd","from":"2027-03-11","through":"2027-03-17","quantity":7,"price":12,"amount":84},{"kind":"rent","class":"disk","from":"2027-03-18","through":"2027-03-25","quantity":8,"price":10,"amount":80},{"kind":"rent","class":"deep","from":"2027-03-26","through":"2027-11-05","quantity":225,"price":2,"amount":450},{"kind":"retrieval","class":"deep","from":"2027-11-05","through":"2027-11-05","quantity":1,"price":120,"amount":120},{"kind":"rent","class":"ssd","from":"2027-11-06","through":"2027-11-12","quantity":7,"price":12,"amount":84},{"kind":"rent","class":"disk","from":"2027-11-13","through":"2027-11-20","quantity":8,"price":10,"amount":80},{"kind":"rent","class":"deep","from":"2027-11-21","through":"2029-03-19","quantity":485,"price":2,"amount":970}]}
/bill/files/06649a8fc02b48f3386e131d352b51ff?through=2029-06-27 {"id":"06649a8fc02b48f3386e131d352b51ff","name":"ladder-instant","size":3000,"total":6600,"charges":[{"kind":"rent","class":"ssd","from":"2027-01-09","through":"2027-01-16","quantity":8,"price":36,"amount":288},{"kind":"rent","class":"disk","from":"2027-01-17","through":"2027-01-24","quantity":8,"price":30,"amount":240},{"kind":"rent","class":"deep","from":"2027-01-25","through":"2027-06-08","quantity":135,"price":6,"amount":810},{"kind":"retrieval","class":"deep","from":"2027-06-08","through":"2027-06-08","quantity":1,"price":360,"amount":360},{"kind":"rent","class":"ssd","from":"2027-06-09","through":"2027-06-15","quantity":7,"price":36,"amount":252},{"kind":"rent","class":"disk","from":"2027-06-16","through":"2027-06-23","quantity":8,"price":30,"amount":240},{"kind":"rent","class":"deep","from":"2027-06-24","through":"2029-06-27","quantity":735,"price":6,"amount":4410}]}
