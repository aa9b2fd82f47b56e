{"yard_terms":{"standard":{"length":180,"width":60,"thickness":30.0,"kerf":7.0},"selling_rate":75.00,"sawing_rate":12.00,"piece_rate":3000.00,"margin":20,"recent_blocks":4},
"blocks":[{"id":"4a9d4987-eb2e-4a93-85e7-c1d42214a0ee",
"purchase":{"mark":"B-1","quarry":"Red Hill","bought_on":"2024-03-01","weight":5.000,"price":2500.00,"freight":500.00,"size":{"length":200,"width":100,"height":100}},
"entries":[
{"id":1,"day":"2027-03-01","work":{"sawn":{"cut":{"length":200,"width":100,"thickness":30.0,"kerf":7.0},"good":12,"cracked":12}}},
{"id":2,"day":"2027-03-01","work":{"finished":"shape"}}]}]}
