{"seed":13,"moves":[
{"work":[{"bottles":45,"grapes":"hillside","most_must":100},1]},
{"buy_cask":["cherry",15]},
{"work":[{"bottles":45,"grapes":"hillside","most_must":100},1]},
{"work":[{"bottles":70,"grapes":"hillside","most_must":100,"tap":{"at":0,"bottles":0}},1]},
{"work":[{"bottles":45,"grapes":"hillside","most_must":100},1]},
{"work":[{"bottles":45,"grapes":"hillside","most_must":100},1]},
{"work":[{"bottles":45,"grapes":"hillside","most_must":100},1]},
{"grant":"roof"},
{"work":[{"bottles":45,"grapes":"hillside","most_must":100},1]},
{"work":[{"bottles":45,"grapes":"hillside","most_must":100},1]},
{"work":[{"bottles":45,"grapes":"hillside","most_must":100},1]},
{"work":[{"bottles":45,"grapes":"hillside","most_must":100},1]},
{"buy_cask":["acacia",100]},
{"work":[{"bottles":45,"grapes":"hillside","most_must":100},1]},
{"work":[{"bottles":30,"grapes":"hillside","most_must":0,"tap":{"at":0,"bottles":0}},1]},
{"work":[{"bottles":45,"grapes":"hillside","most_must":100},1]},
{"work":[{"bottles":45,"grapes":"hillside","most_must":0},1]},
{"work":[{"bottles":45,"grapes":"hillside","most_must":100},1]},
{"grant":"parcels"},
{"work":[{"bottles":45,"grapes":"hillside","most_must":100},1]},
{"work":[{"bottles":45,"grapes":"hillside","most_must":0},1]},
{"work":[{"bottles":45,"grapes":"hillside","most_must":100},1]},
{"work":[{"bottles":45,"grapes":"hillside","most_must":100},1]},
{"work":[{"bottles":45,"grapes":"hillside","most_must":100},1]},
"take_keys",
{"work":[{"bottles":45,"grapes":"hillside","most_must":100},1]},
{"work":[{"bottles":45,"grapes":"hillside","most_must":0},1]},
{"work":[{"bottles":45,"grapes":"hillside","most_must":100},1]},
{"work":[{"bottles":70,"grapes":"hillside","most_must":100,"tap":{"at":3,"bottles":80}},1]},
{"buy_cask":["juniper",60]},
{"work":[{"bottles":45,"grapes":"hillside","most_must":100},1]},
{"work":[{"bottles":45,"grapes":"hillside","most_must":100},1]},
{"grant":"wedding"},
{"work":[{"bottles":45,"grapes":"hillside","most_must":100},1]},
{"work":[{"bottles":45,"grapes":"hillside","most_must":100},1]},
{"work":[{"bottles":45,"grapes":"hillside","most_must":100},1]},
{"work":[{"bottles":45,"grapes":"hillside","most_must":100},1]},
{"work":[{"bottles":45,"grapes":"hillside","most_must":100},1]},
{"grant":"farm"},
{"work":[{"bottles":45,"grapes":"hillside","most_must":100},1]},
{"work":[{"bottles":45,"grapes":"hillside","most_must":100},1]},
{"work":[{"bottles":45,"grapes":"hillside","most_must":100},1]},
{"work":[{"bottles":40,"grapes":"old_vines","most_must":100,"tap":{"at":0,"bottles":0}},1]},
{"buy_cask":["oak",100]},
{"work":[{"bottles":45,"grapes":"old_vines","most_must":100},1]},
{"work":[{"bottles":45,"grapes":"old_vines","most_must":100},1]},
{"work":[{"bottles":45,"grapes":"hillside","most_must":100},1]},
{"work":[{"bottles":45,"grapes":"old_vines","most_must":100},1]},
{"work":[{"bottles":45,"grapes":"old_vines","most_must":100},1]},
"take_keys",
{"work":[{"bottles":45,"grapes":"old_vines","most_must":100},1]},
{"work":[{"bottles":45,"grapes":"hillside","most_must":100},1]},
{"work":[{"bottles":70,"grapes":"hillside","most_must":100,"tap":{"at":1,"bottles":230}},1]},
{"work":[{"bottles":45,"grapes":"old_vines","most_must":100},1]},
{"work":[{"bottles":45,"grapes":"old_vines","most_must":100},1]},
{"work":[{"bottles":45,"grapes":"old_vines","most_must":100},1]},
{"work":[{"bottles":45,"grapes":"old_vines","most_must":0},1]},
{"work":[{"bottles":45,"grapes":"old_vines","most_must":100},1]},
{"work":[{"bottles":45,"grapes":"old_vines","most_must":100},1]},
{"work":[{"bottles":45,"grapes":"old_vines","most_must":100},1]},
{"work":[{"bottles":45,"grapes":"old_vines","most_must":100},1]},
{"work":[{"bottles":45,"grapes":"old_vines","most_must":100},1]},
{"grant":"university"},
{"work":[{"bottles":45,"grapes":"old_vines","most_must":0},1]},
{"work":[{"bottles":45,"grapes":"old_vines","most_must":100},1]},
{"work":[{"bottles":45,"grapes":"old_vines","most_must":100},1]},
{"work":[{"bottles":50,"grapes":"old_vines","most_must":100,"tap":{"at":0,"bottles":0}},1]},
{"work":[{"bottles":45,"grapes":"old_vines","most_must":100},1]},
{"work":[{"bottles":45,"grapes":"old_vines","most_must":100},1]},
{"work":[{"bottles":45,"grapes":"old_vines","most_must":100},1]},
{"work":[{"bottles":45,"grapes":"old_vines","most_must":100},1]},
"take_keys",
{"work":[{"bottles":45,"grapes":"old_vines","most_must":100},1]},
{"work":[{"bottles":45,"grapes":"old_vines","most_must":0},1]},
{"work":[{"bottles":45,"grapes":"old_vines","most_must":100},1]},
{"work":[{"bottles":40,"grapes":"old_vines","most_must":100,"tap":{"at":0,"bottles":0}},1]},
{"work":[{"bottles":45,"grapes":"old_vines","most_must":100},1]},
{"work":[{"bottles":45,"grapes":"old_vines","most_must":100},1]},
{"grant":"seaside"},
{"work":[{"bottles":45,"grapes":"old_vines","most_must":100},1]},
{"work":[{"bottles":45,"grapes":"old_vines","most_must":100},1]},
{"work":[{"bottles":45,"grapes":"old_vines","most_must":0},1]},
{"work":[{"bottles":45,"grapes":"old_vines","most_must":100},1]},
{"work":[{"bottles":45,"grapes":"old_vines","most_must":100},1]},
{"work":[{"bottles":45,"grapes":"old_vines","most_must":100},1]},
{"work":[{"bottles":45,"grapes":"old_vines","most_must":100},1]},
{"work":[{"bottles":70,"grapes":"old_vines","most_must":100,"tap":{"at":3,"bottles":130}},1]},
{"work":[{"bottles":22,"grapes":"old_vines","most_must":100},1]},
{"work":[{"bottles":22,"grapes":"old_vines","most_must":100},1]},
{"grant":"surgeon"},
{"work":[{"bottles":22,"grapes":"old_vines","most_must":100},1]},
{"work":[{"bottles":22,"grapes":"old_vines","most_must":100},1]},
{"work":[{"bottles":22,"grapes":"old_vines","most_must":0},1]},
{"work":[{"bottles":22,"grapes":"old_vines","most_must":100},1]},
"take_keys",
{"work":[{"bottles":22,"grapes":"old_vines","most_must":100},1]},
{"work":[{"bottles":22,"grapes":"old_vines","most_must":100},1]},
{"work":[{"bottles":22,"grapes":"old_vines","most_must":100},1]},
{"work":[{"bottles":22,"grapes":"old_vines","most_must":100},1]},
{"work":[{"bottles":22,"grapes":"old_vines","most_must":100},1]},
{"work":[{"bottles":50,"grapes":"old_vines","most_must":100,"tap":{"at":0,"bottles":0}},1]},
{"work":[{"bottles":22,"grapes":"old_vines","most_must":100},1]},
{"work":[{"bottles":22,"grapes":"old_vines","most_must":100},1]},
{"grant":"violin"},
{"work":[{"bottles":22,"grapes":"old_vines","most_must":100},1]},
{"work":[{"bottles":22,"grapes":"old_vines","most_must":100},1]},
{"work":[{"bottles":22,"grapes":"old_vines","most_must":100},1]},
{"work":[{"bottles":22,"grapes":"old_vines","most_must":100},1]},
{"work":[{"bottles":22,"grapes":"old_vines","most_must":100},1]},
{"work":[{"bottles":22,"grapes":"old_vines","most_must":100},1]},
{"work":[{"bottles":22,"grapes":"old_vines","most_must":100},1]},
{"work":[{"bottles":22,"grapes":"old_vines","most_must":100},1]},
{"work":[{"bottles":22,"grapes":"old_vines","most_must":100},1]},
{"grant":"vineyard"},
{"work":[{"bottles":22,"grapes":"old_vines","most_must":100},1]},
{"work":[{"bottles":22,"grapes":"old_vines","most_must":100},1]},
{"work":[{"bottles":22,"grapes":"old_vines","most_must":100},1]}
]}
