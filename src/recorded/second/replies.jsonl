{"listeners":4,"trials":8,"answers":8,"settings":[{"setting":"on","status":"estimated","threshold_db":62.5,"reason":null,"irregular":false,"levels":[{"noise_db":60.0,"key_words_heard":8,"key_words":12},{"noise_db":70.0,"key_words_heard":0,"key_words":12}]}],"confusions":[{"key_word":"football","typed":"ball","count":2},{"key_word":"raincoat","typed":"coat","count":2}],"easy_sentences":[]}
{"answers":[{"position":1,"sentence":"0664957dfb45a03429790e3947397f8d","said":"The girl washed the raincoat.","typed":"","marks":[{"key_word":"girl","is_heard":false,"typed":null},{"key_word":"washed","is_heard":false,"typed":null},{"key_word":"raincoat","is_heard":false,"typed":null}]},{"position":2,"sentence":"0664957dfb3dd09d9d71135bc52d82cc","said":"The boy kicked the football.","typed":"the boy kicked the foot ball","marks":[{"key_word":"boy","is_heard":true,"typed":"boy"},{"key_word":"kicked","is_heard":true,"typed":"kicked"},{"key_word":"football","is_heard":false,"typed":"ball"}]}]}
{"answers":[{"position":1,"sentence":"0664957dfb45a03429790e3947397f8d","said":"The girl washed the raincoat.","typed":"the girl washed the rain coat","marks":[{"key_word":"girl","is_heard":true,"typed":"girl"},{"key_word":"washed","is_heard":true,"typed":"washed"},{"key_word":"raincoat","is_heard":false,"typed":"coat"}]},{"position":2,"sentence":"0664957dfb3dd09d9d71135bc52d82cc","said":"The boy kicked the football.","typed":"","marks":[{"key_word":"boy","is_heard":false,"typed":null},{"key_word":"kicked","is_heard":false,"typed":null},{"key_word":"football","is_heard":false,"typed":null}]}]}
{"items":[{"name":"ann","answered":2,"settings":[{"setting":"on","status":"estimated","threshold_db":62.5,"reason":null,"irregular":false,"levels":[{"noise_db":60.0,"key_words_heard":2,"key_words":3},{"noise_db":70.0,"key_words_heard":0,"key_words":3}]}]},{"name":"bob","answered":2,"settings":[{"setting":"on","status":"estimated","threshold_db":62.5,"reason":null,"irregular":false,"levels":[{"noise_db":60.0,"key_words_heard":2,"key_words":3},{"noise_db":70.0,"key_words_heard":0,"key_words":3}]}]},{"name":"cat","answered":2,"settings":[{"setting":"on","status":"estimated","threshold_db":62.5,"reason":null,"irregular":false,"levels":[{"noise_db":60.0,"key_words_heard":2,"key_words":3},{"noise_db":70.0,"key_words_heard":0,"key_words":3}]}]},{"name":"dan","answered":2,"settings":[{"setting":"on","status":"estimated","threshold_db":62.5,"reason":null,"irregular":false,"levels":[{"noise_db":60.0,"key_words_heard":2,"key_words":3},{"noise_db":70.0,"key_words_heard":0,"key_words":3}]}]}],"next":null}
