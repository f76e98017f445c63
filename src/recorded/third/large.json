{"listeners":40,"trials":4800,"answers":3111,"settings":[
{"setting":"0","status":"estimated","threshold_db":13.5,"reason":null,"irregular":false,"levels":[
{"noise_db":-6.5,"key_words_heard":258,"key_words":272},
{"noise_db":-0.3,"key_words_heard":206,"key_words":247},
{"noise_db":2.0,"key_words_heard":227,"key_words":276},
{"noise_db":7.1,"key_words_heard":127,"key_words":235},
{"noise_db":15.0,"key_words_heard":150,"key_words":306},
{"noise_db":16.4,"key_words_heard":91,"key_words":280}]},
{"setting":"1","status":"estimated","threshold_db":15.8,"reason":null,"irregular":false,"levels":[
{"noise_db":-6.5,"key_words_heard":244,"key_words":248},
{"noise_db":-0.3,"key_words_heard":209,"key_words":221},
{"noise_db":2.0,"key_words_heard":247,"key_words":264},
{"noise_db":7.1,"key_words_heard":165,"key_words":203},
{"noise_db":15.0,"key_words_heard":246,"key_words":341},
{"noise_db":16.4,"key_words_heard":85,"key_words":273}]},
{"setting":"2","status":"estimated","threshold_db":-2.9,"reason":null,"irregular":false,"levels":[
{"noise_db":-6.5,"key_words_heard":167,"key_words":222},
{"noise_db":-0.3,"key_words_heard":88,"key_words":276},
{"noise_db":2.0,"key_words_heard":0,"key_words":0},
{"noise_db":7.1,"key_words_heard":0,"key_words":0},
{"noise_db":15.0,"key_words_heard":99,"key_words":305},
{"noise_db":16.4,"key_words_heard":101,"key_words":266}]},
{"setting":"3","status":"estimated","threshold_db":3.8,"reason":null,"irregular":false,"levels":[
{"noise_db":-6.5,"key_words_heard":202,"key_words":224},
{"noise_db":-0.3,"key_words_heard":0,"key_words":0},
{"noise_db":2.0,"key_words_heard":0,"key_words":0},
{"noise_db":7.1,"key_words_heard":94,"key_words":252},
{"noise_db":15.0,"key_words_heard":120,"key_words":299},
{"noise_db":16.4,"key_words_heard":0,"key_words":0}]},
{"setting":"4","status":"estimated","threshold_db":-1.4,"reason":null,"irregular":true,"levels":[
{"noise_db":-6.5,"key_words_heard":198,"key_words":232},
{"noise_db":-0.3,"key_words_heard":102,"key_words":243},
{"noise_db":2.0,"key_words_heard":226,"key_words":263},
{"noise_db":7.1,"key_words_heard":119,"key_words":270},
{"noise_db":15.0,"key_words_heard":217,"key_words":282},
{"noise_db":16.4,"key_words_heard":79,"key_words":227}]},
{"setting":"5","status":"out_of_range","threshold_db":null,"reason":"never_below_half","irregular":false,"levels":[
{"noise_db":-6.5,"key_words_heard":117,"key_words":229},
{"noise_db":-0.3,"key_words_heard":179,"key_words":280},
{"noise_db":2.0,"key_words_heard":183,"key_words":284},
{"noise_db":7.1,"key_words_heard":116,"key_words":198},
{"noise_db":15.0,"key_words_heard":124,"key_words":228},
{"noise_db":16.4,"key_words_heard":166,"key_words":268}]},
{"setting":"6","status":"out_of_range","threshold_db":null,"reason":"never_below_half","irregular":false,"levels":[
{"noise_db":-6.5,"key_words_heard":235,"key_words":247},
{"noise_db":-0.3,"key_words_heard":221,"key_words":226},
{"noise_db":2.0,"key_words_heard":214,"key_words":236},
{"noise_db":7.1,"key_words_heard":244,"key_words":266},
{"noise_db":15.0,"key_words_heard":217,"key_words":252},
{"noise_db":16.4,"key_words_heard":170,"key_words":197}]},
{"setting":"7","status":"out_of_range","threshold_db":null,"reason":"never_above_half","irregular":false,"levels":[
{"noise_db":-6.5,"key_words_heard":89,"key_words":231},
{"noise_db":-0.3,"key_words_heard":116,"key_words":281},
{"noise_db":2.0,"key_words_heard":97,"key_words":247},
{"noise_db":7.1,"key_words_heard":75,"key_words":241},
{"noise_db":15.0,"key_words_heard":77,"key_words":210},
{"noise_db":16.4,"key_words_heard":125,"key_words":320}]},
{"setting":"8","status":"out_of_range","threshold_db":null,"reason":"rises_with_noise","irregular":true,"levels":[
{"noise_db":-6.5,"key_words_heard":54,"key_words":177},
{"noise_db":-0.3,"key_words_heard":113,"key_words":247},
{"noise_db":2.0,"key_words_heard":109,"key_words":228},
{"noise_db":7.1,"key_words_heard":251,"key_words":306},
{"noise_db":15.0,"key_words_heard":227,"key_words":270},
{"noise_db":16.4,"key_words_heard":239,"key_words":252}]},
{"setting":"9","status":"out_of_range","threshold_db":null,"reason":"no_answers","irregular":false,"levels":[
{"noise_db":-6.5,"key_words_heard":0,"key_words":0},
{"noise_db":-0.3,"key_words_heard":0,"key_words":0},
{"noise_db":2.0,"key_words_heard":0,"key_words":0},
{"noise_db":7.1,"key_words_heard":0,"key_words":0},
{"noise_db":15.0,"key_words_heard":0,"key_words":0},
{"noise_db":16.4,"key_words_heard":0,"key_words":0}]}],"confusions":[
{"key_word":"strasse","typed":"stress","count":110},
{"key_word":"rang","typed":"ran","count":106},
{"key_word":"well","typed":"we'll","count":98},
{"key_word":"cafe","typed":"café","count":79},
{"key_word":"waiter","typed":"water","count":64},
{"key_word":"gray","typed":"prey","count":55},
{"key_word":"grey","typed":"prey","count":51},
{"key_word":"ran","typed":"rang","count":51},
{"key_word":"gray","typed":"great","count":50},
{"key_word":"gray","typed":"grey","count":48},
{"key_word":"grey","typed":"great","count":47},
{"key_word":"rang","typed":"man","count":46},
{"key_word":"we'll","typed":"well","count":44},
{"key_word":"well","typed":"will","count":42},
{"key_word":"cafe","typed":"cave","count":40},
{"key_word":"café","typed":"cave","count":40},
{"key_word":"two","typed":"tool","count":39},
{"key_word":"water","typed":"ｗａｔｅｒ","count":38},
{"key_word":"cap","typed":"cart","count":37},
{"key_word":"water","typed":"later","count":36},
{"key_word":"ran","typed":"man","count":35},
{"key_word":"cat","typed":"hat","count":34},
{"key_word":"cap","typed":"catcat","count":33},
{"key_word":"water","typed":"waiter","count":33},
{"key_word":"cap","typed":"hat","count":32},
{"key_word":"we'll","typed":"will","count":31},
{"key_word":"waiter","typed":"later","count":30},
{"key_word":"too","typed":"two","count":29},
{"key_word":"cat","typed":"cart","count":27},
{"key_word":"two","typed":"too","count":27},
{"key_word":"too","typed":"tool","count":26},
{"key_word":"waiter","typed":"ｗａｔｅｒ","count":25},
{"key_word":"cap","typed":"cat","count":23},
{"key_word":"cat","typed":"catcat","count":22},
{"key_word":"of","typed":"and","count":22},
{"key_word":"cat","typed":"cap","count":19},
{"key_word":"think","typed":"the","count":17},
{"key_word":"and","typed":"um","count":16},
{"key_word":"think","typed":"um","count":16},
{"key_word":"and","typed":"of","count":15},
{"key_word":"a","typed":"and","count":14},
{"key_word":"café","typed":"cafe","count":14},
{"key_word":"i","typed":"and","count":14},
{"key_word":"of","typed":"a","count":14},
{"key_word":"um","typed":"i","count":14},
{"key_word":"a","typed":"of","count":13},
{"key_word":"a","typed":"um","count":13},
{"key_word":"i","typed":"a","count":13},
{"key_word":"i","typed":"um","count":13},
{"key_word":"of","typed":"i","count":13},
{"key_word":"of","typed":"um","count":13},
{"key_word":"um","typed":"and","count":13},
{"key_word":"a","typed":"i","count":12},
{"key_word":"and","typed":"a","count":12},
{"key_word":"and","typed":"the","count":12},
{"key_word":"grey","typed":"gray","count":12},
{"key_word":"i","typed":"of","count":12},
{"key_word":"i","typed":"the","count":12},
{"key_word":"the","typed":"think","count":12},
{"key_word":"think","typed":"of","count":12},
{"key_word":"a","typed":"the","count":11},
{"key_word":"the","typed":"and","count":11},
{"key_word":"the","typed":"of","count":11},
{"key_word":"think","typed":"and","count":11},
{"key_word":"um","typed":"of","count":11},
{"key_word":"um","typed":"the","count":11},
{"key_word":"and","typed":"think","count":10},
{"key_word":"a","typed":"think","count":9},
{"key_word":"and","typed":"i","count":9},
{"key_word":"think","typed":"a","count":9},
{"key_word":"um","typed":"a","count":9},
{"key_word":"um","typed":"think","count":9},
{"key_word":"the","typed":"i","count":8},
{"key_word":"gray","typed":"a","count":7},
{"key_word":"of","typed":"the","count":7},
{"key_word":"two","typed":"2","count":7},
{"key_word":"well","typed":"ran","count":7},
{"key_word":"gray","typed":"of","count":6},
{"key_word":"i","typed":"think","count":6},
{"key_word":"ran","typed":"um","count":6},
{"key_word":"rang","typed":"a","count":6},
{"key_word":"think","typed":"i","count":6},
{"key_word":"too","typed":"2","count":6},
{"key_word":"waiter","typed":"um","count":6},
{"key_word":"gray","typed":"and","count":5},
{"key_word":"gray","typed":"ran","count":5},
{"key_word":"gray","typed":"we'll","count":5},
{"key_word":"strasse","typed":"2","count":5},
{"key_word":"strasse","typed":"ran","count":5},
{"key_word":"the","typed":"a","count":5},
{"key_word":"the","typed":"um","count":5},
{"key_word":"too","typed":"strasse","count":5},
{"key_word":"water","typed":"and","count":5},
{"key_word":"water","typed":"man","count":5},
{"key_word":"a","typed":"ran","count":4},
{"key_word":"and","typed":"ran","count":4},
{"key_word":"cafe","typed":"ran","count":4},
{"key_word":"cafe","typed":"um","count":4},
{"key_word":"cap","typed":"café","count":4},
{"key_word":"cap","typed":"the","count":4}],"easy_sentences":[
{"sentence":"study-128","text":"ran cafe.","answers":16,"percent_heard":93.8,"percent_expected":47.6},
{"sentence":"study-64","text":"cafe the waiter grey and two water waiter café.","answers":18,"percent_heard":87.5,"percent_expected":52.2},
{"sentence":"study-8","text":"cafe gray think water of.","answers":22,"percent_heard":84.8,"percent_expected":53.9},
{"sentence":"study-124","text":"Straße I the strasse we'll cafe strasse cap two ran of gray we'll um the gray the we'll grey and Straße well café of well gray café gray café Straße.","answers":24,"percent_heard":83.5,"percent_expected":56.2},
{"sentence":"study-140","text":"strasse strasse cafe cat cafe cat cat two.","answers":24,"percent_heard":84.4,"percent_expected":57.7},
{"sentence":"study-80","text":"gray Straße waiter strasse a.","answers":19,"percent_heard":92.6,"percent_expected":67.2},
{"sentence":"study-112","text":"water Straße strasse I we'll.","answers":18,"percent_heard":81.5,"percent_expected":57.5},
{"sentence":"study-24","text":"water I a we'll um cap um well grey I we'll grey cap cap ran café of too cap café café strasse ran gray the um waiter water water I.","answers":24,"percent_heard":87.0,"percent_expected":64.5},
{"sentence":"study-120","text":"cafe strasse cap um ran Straße.","answers":16,"percent_heard":80.2,"percent_expected":58.0},
{"sentence":"study-28","text":"well think of think café cat two.","answers":25,"percent_heard":83.0,"percent_expected":61.3},
{"sentence":"study-20","text":"strasse.","answers":20,"percent_heard":85.0,"percent_expected":63.5},
{"sentence":"study-12","text":"cap and grey waiter ran water.","answers":25,"percent_heard":80.0,"percent_expected":58.8},
{"sentence":"study-16","text":"gray.","answers":21,"percent_heard":81.0,"percent_expected":59.9},
{"sentence":"study-48","text":"café café cafe.","answers":21,"percent_heard":77.8,"percent_expected":56.8},
{"sentence":"study-56","text":"too.","answers":19,"percent_heard":78.9,"percent_expected":58.4}]}
