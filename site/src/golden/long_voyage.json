{"seed":20821,"moves":[
{"slot":1,"pose":{"turns":3,"is_flipped":true},"column":7,"row":11},
{"slot":1,"pose":{"turns":0,"is_flipped":false},"column":9,"row":13},
{"slot":2,"pose":{"turns":2,"is_flipped":true},"column":11,"row":12},
{"slot":2,"pose":{"turns":0,"is_flipped":false},"column":13,"row":10},
{"slot":2,"pose":{"turns":0,"is_flipped":true},"column":9,"row":9},
{"slot":0,"pose":{"turns":2,"is_flipped":false},"column":13,"row":7},
{"slot":2,"pose":{"turns":1,"is_flipped":true},"column":5,"row":13},
{"slot":1,"pose":{"turns":2,"is_flipped":true},"column":8,"row":5},
{"slot":2,"pose":{"turns":0,"is_flipped":false},"column":8,"row":17},
{"slot":2,"pose":{"turns":1,"is_flipped":false},"column":16,"row":7},
{"slot":2,"pose":{"turns":1,"is_flipped":false},"column":14,"row":13},
{"slot":2,"pose":{"turns":1,"is_flipped":true},"column":4,"row":8},
{"slot":2,"pose":{"turns":1,"is_flipped":false},"column":12,"row":3},
{"slot":2,"pose":{"turns":3,"is_flipped":true},"column":7,"row":9},
{"slot":0,"pose":{"turns":2,"is_flipped":false},"column":5,"row":5},
{"slot":1,"pose":{"turns":1,"is_flipped":false},"column":12,"row":9},
{"slot":0,"pose":{"turns":1,"is_flipped":true},"column":12,"row":9},
{"slot":0,"pose":{"turns":2,"is_flipped":false},"column":9,"row":14},
{"slot":1,"pose":{"turns":1,"is_flipped":true},"column":9,"row":10},
{"slot":2,"pose":{"turns":1,"is_flipped":true},"column":14,"row":3},
{"slot":2,"pose":{"turns":2,"is_flipped":false},"column":1,"row":9},
{"slot":0,"pose":{"turns":2,"is_flipped":true},"column":17,"row":12},
{"slot":2,"pose":{"turns":2,"is_flipped":true},"column":7,"row":7},
{"slot":0,"pose":{"turns":0,"is_flipped":false},"column":8,"row":11},
{"slot":0,"pose":{"turns":3,"is_flipped":true},"column":7,"row":9},
{"slot":0,"pose":{"turns":3,"is_flipped":true},"column":15,"row":10},
{"slot":2,"pose":{"turns":3,"is_flipped":true},"column":1,"row":1},
{"slot":2,"pose":{"turns":2,"is_flipped":false},"column":1,"row":1},
{"slot":1,"pose":{"turns":2,"is_flipped":false},"column":1,"row":1},
{"slot":1,"pose":{"turns":3,"is_flipped":true},"column":1,"row":1},
{"slot":1,"pose":{"turns":2,"is_flipped":true},"column":1,"row":1},
{"slot":1,"pose":{"turns":0,"is_flipped":false},"column":1,"row":1},
{"slot":1,"pose":{"turns":0,"is_flipped":false},"column":1,"row":1},
{"slot":1,"pose":{"turns":0,"is_flipped":false},"column":1,"row":1},
{"slot":0,"pose":{"turns":2,"is_flipped":true},"column":1,"row":1},
{"slot":0,"pose":{"turns":2,"is_flipped":false},"column":1,"row":1},
{"slot":2,"pose":{"turns":0,"is_flipped":true},"column":1,"row":1},
{"slot":2,"pose":{"turns":3,"is_flipped":true},"column":1,"row":1},
{"slot":2,"pose":{"turns":1,"is_flipped":true},"column":1,"row":1},
{"slot":2,"pose":{"turns":2,"is_flipped":true},"column":1,"row":1},
{"slot":2,"pose":{"turns":2,"is_flipped":true},"column":15,"row":3},
{"slot":2,"pose":{"turns":3,"is_flipped":false},"column":3,"row":7},
{"slot":2,"pose":{"turns":1,"is_flipped":false},"column":4,"row":4},
{"slot":2,"pose":{"turns":0,"is_flipped":true},"column":14,"row":17},
{"slot":2,"pose":{"turns":2,"is_flipped":true},"column":6,"row":18},
{"slot":2,"pose":{"turns":0,"is_flipped":false},"column":18,"row":5},
{"slot":0,"pose":{"turns":2,"is_flipped":false},"column":10,"row":18},
{"slot":0,"pose":{"turns":0,"is_flipped":true},"column":18,"row":13},
{"slot":0,"pose":{"turns":1,"is_flipped":false},"column":18,"row":13},
{"slot":0,"pose":{"turns":3,"is_flipped":false},"column":19,"row":8},
{"slot":1,"pose":{"turns":1,"is_flipped":true},"column":1,"row":10},
{"slot":1,"pose":{"turns":2,"is_flipped":true},"column":9,"row":1},
{"slot":0,"pose":{"turns":1,"is_flipped":true},"column":11,"row":1},
{"slot":1,"pose":{"turns":3,"is_flipped":true},"column":1,"row":15},
{"slot":1,"pose":{"turns":2,"is_flipped":true},"column":5,"row":20},
{"slot":1,"pose":{"turns":0,"is_flipped":true},"column":14,"row":20},
{"slot":1,"pose":{"turns":0,"is_flipped":false},"column":8,"row":21},
{"slot":1,"pose":{"turns":2,"is_flipped":false},"column":13,"row":1},
{"slot":0,"pose":{"turns":1,"is_flipped":true},"column":1,"row":12},
{"slot":0,"pose":{"turns":1,"is_flipped":true},"column":19,"row":10},
{"slot":0,"pose":{"turns":3,"is_flipped":true},"column":3,"row":15},
{"slot":0,"pose":{"turns":1,"is_flipped":false},"column":18,"row":18},
{"slot":0,"pose":{"turns":0,"is_flipped":true},"column":12,"row":17},
{"slot":0,"pose":{"turns":3,"is_flipped":true},"column":1,"row":5},
{"slot":0,"pose":{"turns":3,"is_flipped":false},"column":20,"row":15},
{"slot":0,"pose":{"turns":1,"is_flipped":false},"column":7,"row":1},
{"slot":0,"pose":{"turns":0,"is_flipped":true},"column":7,"row":1},
{"slot":0,"pose":{"turns":2,"is_flipped":false},"column":15,"row":1},
{"slot":0,"pose":{"turns":1,"is_flipped":true},"column":20,"row":7},
{"slot":0,"pose":{"turns":2,"is_flipped":false},"column":2,"row":1},
{"slot":0,"pose":{"turns":2,"is_flipped":true},"column":9,"row":1},
{"slot":0,"pose":{"turns":0,"is_flipped":false},"column":13,"row":3},
{"slot":0,"pose":{"turns":2,"is_flipped":false},"column":1,"row":12},
{"slot":2,"pose":{"turns":3,"is_flipped":true},"column":1,"row":1},
{"slot":2,"pose":{"turns":1,"is_flipped":true},"column":1,"row":5},
{"slot":2,"pose":{"turns":1,"is_flipped":true},"column":2,"row":11},
{"slot":2,"pose":{"turns":1,"is_flipped":true},"column":15,"row":4},
{"slot":2,"pose":{"turns":2,"is_flipped":true},"column":11,"row":20},
{"slot":2,"pose":{"turns":0,"is_flipped":false},"column":13,"row":19},
{"slot":2,"pose":{"turns":2,"is_flipped":false},"column":7,"row":1},
{"slot":0,"pose":{"turns":2,"is_flipped":true},"column":4,"row":1},
{"slot":2,"pose":{"turns":2,"is_flipped":false},"column":10,"row":20},
{"slot":2,"pose":{"turns":0,"is_flipped":false},"column":2,"row":1},
{"slot":0,"pose":{"turns":2,"is_flipped":true},"column":1,"row":1},
{"slot":0,"pose":{"turns":1,"is_flipped":true},"column":1,"row":1},
{"slot":2,"pose":{"turns":1,"is_flipped":false},"column":1,"row":1},
{"slot":1,"pose":{"turns":2,"is_flipped":false},"column":1,"row":1},
{"slot":0,"pose":{"turns":1,"is_flipped":false},"column":1,"row":1},
{"slot":2,"pose":{"turns":3,"is_flipped":false},"column":1,"row":1},
{"slot":0,"pose":{"turns":2,"is_flipped":false},"column":1,"row":1},
{"slot":2,"pose":{"turns":0,"is_flipped":true},"column":1,"row":1},
{"slot":0,"pose":{"turns":3,"is_flipped":true},"column":1,"row":1},
{"slot":1,"pose":{"turns":3,"is_flipped":false},"column":1,"row":1},
{"slot":0,"pose":{"turns":1,"is_flipped":false},"column":1,"row":1},
{"slot":1,"pose":{"turns":1,"is_flipped":true},"column":1,"row":1},
{"slot":0,"pose":{"turns":3,"is_flipped":true},"column":1,"row":1},
{"slot":1,"pose":{"turns":3,"is_flipped":true},"column":1,"row":1},
{"slot":1,"pose":{"turns":2,"is_flipped":true},"column":1,"row":1},
{"slot":1,"pose":{"turns":3,"is_flipped":true},"column":17,"row":1},
{"slot":1,"pose":{"turns":3,"is_flipped":false},"column":1,"row":1},
{"slot":0,"pose":{"turns":1,"is_flipped":false},"column":1,"row":1},
{"slot":1,"pose":{"turns":0,"is_flipped":true},"column":1,"row":1},
{"slot":0,"pose":{"turns":2,"is_flipped":false},"column":17,"row":1},
{"slot":1,"pose":{"turns":3,"is_flipped":false},"column":1,"row":1},
{"slot":1,"pose":{"turns":0,"is_flipped":true},"column":1,"row":1},
{"slot":2,"pose":{"turns":3,"is_flipped":false},"column":1,"row":1},
{"slot":2,"pose":{"turns":3,"is_flipped":true},"column":1,"row":1},
{"slot":2,"pose":{"turns":0,"is_flipped":true},"column":1,"row":1},
{"slot":2,"pose":{"turns":0,"is_flipped":true},"column":1,"row":1},
{"slot":2,"pose":{"turns":0,"is_flipped":true},"column":1,"row":1},
{"slot":0,"pose":{"turns":3,"is_flipped":false},"column":1,"row":1},
{"slot":0,"pose":{"turns":3,"is_flipped":false},"column":1,"row":1},
{"slot":0,"pose":{"turns":1,"is_flipped":false},"column":1,"row":1},
{"slot":1,"pose":{"turns":0,"is_flipped":true},"column":1,"row":1},
{"slot":0,"pose":{"turns":0,"is_flipped":false},"column":1,"row":1},
{"slot":0,"pose":{"turns":2,"is_flipped":false},"column":1,"row":1},
{"slot":1,"pose":{"turns":2,"is_flipped":true},"column":1,"row":1},
{"slot":1,"pose":{"turns":3,"is_flipped":false},"column":1,"row":1},
{"slot":0,"pose":{"turns":3,"is_flipped":true},"column":1,"row":1},
{"slot":1,"pose":{"turns":3,"is_flipped":false},"column":1,"row":1},
{"slot":0,"pose":{"turns":3,"is_flipped":false},"column":1,"row":1},
{"slot":1,"pose":{"turns":0,"is_flipped":true},"column":1,"row":1},
{"slot":2,"pose":{"turns":0,"is_flipped":true},"column":1,"row":1},
{"slot":1,"pose":{"turns":3,"is_flipped":false},"column":1,"row":1},
{"slot":0,"pose":{"turns":3,"is_flipped":false},"column":1,"row":1},
{"slot":0,"pose":{"turns":1,"is_flipped":false},"column":1,"row":1},
{"slot":1,"pose":{"turns":0,"is_flipped":true},"column":1,"row":1},
{"slot":2,"pose":{"turns":1,"is_flipped":false},"column":1,"row":1},
{"slot":1,"pose":{"turns":3,"is_flipped":false},"column":1,"row":1},
{"slot":1,"pose":{"turns":0,"is_flipped":false},"column":1,"row":1},
{"slot":2,"pose":{"turns":1,"is_flipped":true},"column":1,"row":1},
{"slot":0,"pose":{"turns":0,"is_flipped":false},"column":1,"row":1},
{"slot":1,"pose":{"turns":0,"is_flipped":true},"column":1,"row":1},
{"slot":0,"pose":{"turns":3,"is_flipped":false},"column":1,"row":1},
{"slot":0,"pose":{"turns":0,"is_flipped":false},"column":1,"row":1},
{"slot":2,"pose":{"turns":1,"is_flipped":false},"column":1,"row":1},
{"slot":1,"pose":{"turns":3,"is_flipped":true},"column":1,"row":1},
{"slot":1,"pose":{"turns":0,"is_flipped":false},"column":1,"row":1},
{"slot":2,"pose":{"turns":1,"is_flipped":false},"column":1,"row":1},
{"slot":2,"pose":{"turns":1,"is_flipped":false},"column":1,"row":1},
{"slot":0,"pose":{"turns":0,"is_flipped":false},"column":1,"row":1},
{"slot":1,"pose":{"turns":1,"is_flipped":true},"column":1,"row":1},
{"slot":0,"pose":{"turns":2,"is_flipped":true},"column":1,"row":1},
{"slot":2,"pose":{"turns":3,"is_flipped":true},"column":1,"row":1},
{"slot":2,"pose":{"turns":2,"is_flipped":true},"column":1,"row":1},
{"slot":0,"pose":{"turns":3,"is_flipped":false},"column":1,"row":1},
{"slot":2,"pose":{"turns":2,"is_flipped":false},"column":1,"row":1},
{"slot":0,"pose":{"turns":3,"is_flipped":false},"column":1,"row":1},
{"slot":0,"pose":{"turns":2,"is_flipped":true},"column":1,"row":1},
{"slot":2,"pose":{"turns":1,"is_flipped":false},"column":1,"row":1},
{"slot":0,"pose":{"turns":0,"is_flipped":true},"column":1,"row":1},
{"slot":0,"pose":{"turns":3,"is_flipped":true},"column":1,"row":1},
{"slot":0,"pose":{"turns":1,"is_flipped":true},"column":1,"row":1},
{"slot":2,"pose":{"turns":1,"is_flipped":true},"column":1,"row":1},
{"slot":2,"pose":{"turns":2,"is_flipped":false},"column":1,"row":1},
{"slot":0,"pose":{"turns":1,"is_flipped":false},"column":1,"row":1},
{"slot":0,"pose":{"turns":3,"is_flipped":false},"column":1,"row":1},
{"slot":0,"pose":{"turns":0,"is_flipped":true},"column":1,"row":1},
{"slot":1,"pose":{"turns":0,"is_flipped":false},"column":1,"row":1},
{"slot":2,"pose":{"turns":0,"is_flipped":false},"column":1,"row":1},
{"slot":0,"pose":{"turns":0,"is_flipped":false},"column":1,"row":10}
]}
