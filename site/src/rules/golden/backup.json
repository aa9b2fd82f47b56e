{"yard_terms":{"standard":{"length":200,"width":100,"thickness":40.0,"kerf":10.0},"selling_rate":100.00,"sawing_rate":10.00,"piece_rate":2000.00,"margin":25,"recent_blocks":3},
"blocks":[
{"id":"B-1",
"purchase":{"mark":"B-1","quarry":"Red Hill","bought_on":"2025-03-01","weight":5.000,"price":2500.00,"freight":500.00,"size":{"length":200,"width":100,"height":100}},
"entries":[
{"id":1,"day":"2025-03-02","work":{"sawn":{"cut":{"length":200,"width":100,"thickness":40.0,"kerf":10.0},"good":3,"cracked":1}}},
{"id":2,"day":"2025-03-02","work":{"set_aside":{"length":100,"width":50,"height":20}}},
{"id":3,"day":"2025-03-02","work":{"set_aside":{"length":100,"width":50,"height":20}}},
{"id":4,"day":"2025-03-02","work":{"discarded":{"size":{"length":100,"width":50,"height":20},"cause":"flaws"}}},
{"id":5,"day":"2025-03-02","work":{"sawn":{"cut":{"length":100,"width":50,"thickness":40.0,"kerf":10.0},"good":1,"cracked":0,"piece":2}}},
{"id":6,"day":"2025-03-02","work":{"slabs_sold":{"batch":1,"count":2,"rate":70.00}}},
{"id":7,"day":"2025-03-02","work":{"piece_sold":{"piece":3,"amount":100.00}}},
{"id":8,"day":"2025-03-02","work":{"piece_scrapped":{"piece":2,"cause":"flaws"}}},
{"id":9,"day":"2025-03-02","work":{"finished":"shape"}}]},
{"id":"4a9d4987-eb2e-4a93-85e7-c1d42214a0ee",
"purchase":{"mark":"B-2","quarry":"करौली","bought_on":"2025-03-05","weight":5.000,"price":2000.00,"freight":400.00,"size":{"length":200,"width":100,"height":100}},
"entries":[
{"id":1,"day":"2025-03-06","work":{"sawn":{"cut":{"length":200,"width":100,"thickness":15.0,"kerf":10.0},"good":32,"cracked":8}}}]}]}
