{"name":"The clockmaker's house","rooms":[{"name":"Courtyard","floor":{"west":1,"north":1,"east":10,"south":10}},{"name":"Hall","floor":{"west":12,"north":2,"east":21,"south":8}},{"name":"Library","floor":{"west":23,"north":1,"east":32,"south":8}},{"name":"Passage","floor":{"west":28,"north":10,"east":30,"south":17}},{"name":"Workshop","floor":{"west":16,"north":12,"east":26,"south":18}},{"name":"Vault","floor":{"west":7,"north":13,"east":14,"south":18}}],"doors":[{"at":{"x":11,"y":6},"is_open":true},{"at":{"x":22,"y":6},"is_open":true},{"at":{"x":29,"y":9},"is_open":false},{"at":{"x":27,"y":16},"is_open":false},{"at":{"x":15,"y":16},"is_open":true}],"sounds":[{"name":"Fountain","at":{"x":6,"y":4},"character":"splashing","loudness":56,"pitch":{"low":3,"high":6},"role":"landmark"},{"name":"Hall clock","at":{"x":18,"y":3},"character":"ticking","loudness":50,"pitch":{"low":4,"high":5},"role":"landmark"},{"name":"Mantel clock","at":{"x":26,"y":3},"character":"ticking","loudness":48,"pitch":{"low":4,"high":5},"role":"landmark"},{"name":"Fireplace","at":{"x":32,"y":5},"character":"crackling","loudness":48,"pitch":{"low":4,"high":7},"role":"landmark"},{"name":"Humming door","at":{"x":27,"y":16},"character":"humming","loudness":35,"pitch":{"low":1,"high":2},"role":"landmark"},{"name":"Bellows","at":{"x":22,"y":14},"character":"whooshing","loudness":50,"pitch":{"low":2,"high":4},"role":"landmark"},{"name":"Music box","at":{"x":10,"y":15},"character":"chiming","loudness":49,"pitch":{"low":4,"high":5},"role":"clue"}],"stops":[{"x":3,"y":9},{"x":29,"y":6},{"x":29,"y":16},{"x":10,"y":16}]}
