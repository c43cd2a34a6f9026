{"seed":4,"moves":[
{"buy_cask":["cherry",15]},
{"work":[{"bottles":93,"grapes":"plain","most_must":100},1]},
{"work":[{"bottles":30,"grapes":"plain","most_must":100,"tap":{"at":0,"bottles":5}},1]},
{"work":[{"bottles":41,"grapes":"plain","most_must":100,"tap":{"at":2,"bottles":4}},1]},
{"work":[{"bottles":97,"grapes":"plain","most_must":100},1]},
{"work":[{"bottles":51,"grapes":"plain","most_must":100},1]},
{"work":[{"bottles":8,"grapes":"hillside","most_must":100},1]},
{"buy_cask":["acacia",100]},
{"work":[{"bottles":98,"grapes":"hillside","most_must":100},1]},
{"work":[{"bottles":54,"grapes":"plain","most_must":100,"tap":{"at":0,"bottles":6}},1]},
{"grant":"roof"},
{"work":[{"bottles":68,"grapes":"old_vines","most_must":100,"tap":{"at":0,"bottles":214}},1]},
{"work":[{"bottles":14,"grapes":"hillside","most_must":100},1]},
{"work":[{"bottles":84,"grapes":"hillside","most_must":100},1]},
{"work":[{"bottles":28,"grapes":"hillside","most_must":100},1]},
{"work":[{"bottles":89,"grapes":"hillside","most_must":100},1]},
{"work":[{"bottles":7,"grapes":"hillside","most_must":100,"tap":{"at":3,"bottles":6}},1]},
{"work":[{"bottles":27,"grapes":"hillside","most_must":100},1]},
{"work":[{"bottles":4,"grapes":"old_vines","most_must":100,"tap":{"at":3,"bottles":10}},1]},
{"work":[{"bottles":1,"grapes":"hillside","most_must":100},1]},
{"grant":"parcels"},
{"work":[{"bottles":52,"grapes":"hillside","most_must":100,"tap":{"at":3,"bottles":10}},1]},
{"work":[{"bottles":6,"grapes":"hillside","most_must":0,"tap":{"at":3,"bottles":5}},1]},
{"work":[{"bottles":3,"grapes":"old_vines","most_must":10,"tap":{"at":3,"bottles":8}},1]},
"take_keys",
{"work":[{"bottles":25,"grapes":"hillside","most_must":0,"tap":{"at":2,"bottles":12}},1]},
{"buy_cask":["oak",100]},
{"work":[{"bottles":102,"grapes":"hillside","most_must":100,"tap":{"at":3,"bottles":5}},1]},
{"work":[{"bottles":31,"grapes":"hillside","most_must":100,"tap":{"at":3,"bottles":10}},1]},
{"work":[{"bottles":58,"grapes":"hillside","most_must":38,"tap":{"at":4,"bottles":124}},1]},
{"work":[{"bottles":59,"grapes":"plain","most_must":38,"tap":{"at":4,"bottles":1}},1]},
{"work":[{"bottles":70,"grapes":"hillside","most_must":31,"tap":{"at":2,"bottles":8}},1]},
{"buy_cask":["juniper",100]},
{"work":[{"bottles":62,"grapes":"plain","most_must":38,"tap":{"at":4,"bottles":8}},1]},
{"work":[{"bottles":22,"grapes":"hillside","most_must":38,"tap":{"at":6,"bottles":8}},1]},
{"grant":"wedding"},
{"work":[{"bottles":26,"grapes":"old_vines","most_must":5},1]},
{"work":[{"bottles":89,"grapes":"old_vines","most_must":38,"tap":{"at":6,"bottles":8}},1]},
{"work":[{"bottles":44,"grapes":"old_vines","most_must":0,"tap":{"at":3,"bottles":2}},1]},
{"work":[{"bottles":42,"grapes":"old_vines","most_must":0,"tap":{"at":4,"bottles":2}},1]},
{"work":[{"bottles":15,"grapes":"old_vines","most_must":0},1]},
{"grant":"farm"},
{"work":[{"bottles":5,"grapes":"hillside","most_must":100},1]},
{"work":[{"bottles":4,"grapes":"old_vines","most_must":0,"tap":{"at":4,"bottles":276}},1]},
{"work":[{"bottles":17,"grapes":"old_vines","most_must":100,"tap":{"at":1,"bottles":4}},1]},
{"work":[{"bottles":46,"grapes":"hillside","most_must":100,"tap":{"at":1,"bottles":4}},1]},
{"work":[{"bottles":2,"grapes":"plain","most_must":38,"tap":{"at":1,"bottles":17}},1]},
{"work":[{"bottles":11,"grapes":"hillside","most_must":0},1]},
{"work":[{"bottles":54,"grapes":"plain","most_must":38,"tap":{"at":4,"bottles":107}},1]},
"take_keys",
{"work":[{"bottles":47,"grapes":"old_vines","most_must":100,"tap":{"at":1,"bottles":8}},1]},
{"work":[{"bottles":92,"grapes":"old_vines","most_must":0,"tap":{"at":2,"bottles":9}},1]},
{"work":[{"bottles":92,"grapes":"old_vines","most_must":0,"tap":{"at":3,"bottles":266}},1]},
{"work":[{"bottles":1,"grapes":"old_vines","most_must":14,"tap":{"at":4,"bottles":14}},1]},
{"work":[{"bottles":14,"grapes":"old_vines","most_must":100},1]},
{"grant":"hiding"},
{"work":[{"bottles":30,"grapes":"old_vines","most_must":100,"tap":{"at":5,"bottles":23}},1]},
{"work":[{"bottles":2,"grapes":"old_vines","most_must":100,"tap":{"at":6,"bottles":30}},1]},
{"work":[{"bottles":83,"grapes":"old_vines","most_must":100,"tap":{"at":3,"bottles":98}},1]},
{"work":[{"bottles":0,"grapes":"old_vines","most_must":35},1]},
{"work":[{"bottles":61,"grapes":"hillside","most_must":100},1]},
{"work":[{"bottles":1,"grapes":"hillside","most_must":0},1]},
{"work":[{"bottles":43,"grapes":"old_vines","most_must":35,"tap":{"at":4,"bottles":72}},1]},
{"grant":"university"},
{"work":[{"bottles":15,"grapes":"hillside","most_must":7,"tap":{"at":4,"bottles":45}},1]},
{"work":[{"bottles":38,"grapes":"hillside","most_must":0,"tap":{"at":4,"bottles":45}},1]},
{"work":[{"bottles":12,"grapes":"old_vines","most_must":100},1]},
{"work":[{"bottles":54,"grapes":"hillside","most_must":11},1]},
{"work":[{"bottles":20,"grapes":"old_vines","most_must":100},1]},
{"work":[{"bottles":16,"grapes":"old_vines","most_must":100},1]},
{"work":[{"bottles":63,"grapes":"old_vines","most_must":8},1]},
{"work":[{"bottles":23,"grapes":"old_vines","most_must":0},1]},
"take_keys",
{"work":[{"bottles":54,"grapes":"old_vines","most_must":100},1]},
{"work":[{"bottles":88,"grapes":"plain","most_must":0,"tap":{"at":5,"bottles":8}},1]},
{"work":[{"bottles":42,"grapes":"plain","most_must":1},1]},
{"work":[{"bottles":3,"grapes":"old_vines","most_must":100},1]},
{"work":[{"bottles":47,"grapes":"hillside","most_must":1},1]},
{"work":[{"bottles":13,"grapes":"plain","most_must":100},1]},
{"work":[{"bottles":6,"grapes":"old_vines","most_must":0},1]},
{"work":[{"bottles":6,"grapes":"old_vines","most_must":3},1]},
{"grant":"seaside"},
{"work":[{"bottles":6,"grapes":"old_vines","most_must":5},1]},
{"work":[{"bottles":6,"grapes":"hillside","most_must":100},1]},
{"work":[{"bottles":6,"grapes":"old_vines","most_must":0,"tap":{"at":3,"bottles":183}},1]},
{"work":[{"bottles":0,"grapes":"old_vines","most_must":100,"tap":{"at":2,"bottles":33}},1]},
{"work":[{"bottles":3,"grapes":"old_vines","most_must":31},1]},
{"work":[{"bottles":92,"grapes":"old_vines","most_must":100,"tap":{"at":4,"bottles":137}},1]},
{"work":[{"bottles":19,"grapes":"hillside","most_must":100,"tap":{"at":3,"bottles":6}},1]},
{"work":[{"bottles":4,"grapes":"old_vines","most_must":100,"tap":{"at":5,"bottles":1}},1]},
{"work":[{"bottles":31,"grapes":"old_vines","most_must":9,"tap":{"at":5,"bottles":6}},1]},
{"work":[{"bottles":18,"grapes":"hillside","most_must":0},1]},
{"grant":"surgeon"},
{"work":[{"bottles":10,"grapes":"old_vines","most_must":0},1]},
{"work":[{"bottles":17,"grapes":"hillside","most_must":38},1]},
"take_keys",
{"work":[{"bottles":26,"grapes":"old_vines","most_must":8,"tap":{"at":2,"bottles":3}},1]},
{"work":[{"bottles":18,"grapes":"plain","most_must":0},1]},
{"work":[{"bottles":15,"grapes":"hillside","most_must":100},1]},
{"work":[{"bottles":23,"grapes":"old_vines","most_must":100},1]},
{"work":[{"bottles":15,"grapes":"plain","most_must":100},1]},
{"work":[{"bottles":59,"grapes":"hillside","most_must":100},1]},
{"work":[{"bottles":6,"grapes":"plain","most_must":100},1]},
{"work":[{"bottles":30,"grapes":"hillside","most_must":100,"tap":{"at":6,"bottles":3}},1]},
{"work":[{"bottles":32,"grapes":"hillside","most_must":100},1]},
{"work":[{"bottles":29,"grapes":"hillside","most_must":100},1]},
{"grant":"violin"},
{"work":[{"bottles":0,"grapes":"plain","most_must":100},1]},
{"work":[{"bottles":15,"grapes":"old_vines","most_must":100,"tap":{"at":3,"bottles":69}},1]},
{"work":[{"bottles":3,"grapes":"plain","most_must":100},1]},
{"work":[{"bottles":80,"grapes":"hillside","most_must":100,"tap":{"at":4,"bottles":206}},1]},
{"work":[{"bottles":27,"grapes":"hillside","most_must":0,"tap":{"at":4,"bottles":265}},1]},
{"work":[{"bottles":90,"grapes":"old_vines","most_must":100,"tap":{"at":4,"bottles":184}},1]},
{"work":[{"bottles":0,"grapes":"old_vines","most_must":100,"tap":{"at":0,"bottles":91}},1]},
{"work":[{"bottles":0,"grapes":"old_vines","most_must":0,"tap":{"at":0,"bottles":1}},1]},
{"work":[{"bottles":5,"grapes":"old_vines","most_must":100,"tap":{"at":6,"bottles":1}},1]},
{"grant":"vineyard"},
{"work":[{"bottles":0,"grapes":"old_vines","most_must":100,"tap":{"at":2,"bottles":1}},1]}
]}
