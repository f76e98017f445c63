{"listener":"amy","trials":[{"position":1,"sentence":"06649907d1cda0967a7645e9a958d031","recording":"The red fox 2 ran.wav","setting":"off","noise_db":70.0},{"position":2,"sentence":"06649907d1d18853bdd11dbb559deeea","recording":"The red fox 3 ran.wav","setting":"on","noise_db":70.0},{"position":3,"sentence":"06649907d1c1e8a9367e8bc3c743ce55","recording":"The red fox 0 ran.wav","setting":"off","noise_db":60.0},{"position":4,"sentence":"06649907d1c9b81afcbb1084c4f84081","recording":"The red fox 1 ran.wav","setting":"on","noise_db":60.0}]}
{"listener":"bob","trials":[{"position":1,"sentence":"06649907d1cda0967a7645e9a958d031","recording":"The red fox 2 ran.wav","setting":"on","noise_db":70.0},{"position":2,"sentence":"06649907d1d18853bdd11dbb559deeea","recording":"The red fox 3 ran.wav","setting":"off","noise_db":60.0},{"position":3,"sentence":"06649907d1c1e8a9367e8bc3c743ce55","recording":"The red fox 0 ran.wav","setting":"on","noise_db":60.0},{"position":4,"sentence":"06649907d1c9b81afcbb1084c4f84081","recording":"The red fox 1 ran.wav","setting":"off","noise_db":70.0}]}
{"listeners":2,"trials":4,"answers":2,"settings":[{"setting":"on","status":"out_of_range","threshold_db":null,"reason":"never_below_half","irregular":false,"levels":[{"noise_db":60.0,"key_words_heard":1,"key_words":2},{"noise_db":70.0,"key_words_heard":1,"key_words":2}]}],"confusions":[{"key_word":"i̇ki","typed":"iki","count":2}],"easy_sentences":[]}
{"answers":[{"position":1,"sentence":"06649907d1f8982bf0d7a7faf9aa273f","said":"İki kedi geldi.","typed":"iki kedi geldi","marks":[{"key_word":"i̇ki","is_heard":false,"typed":"iki"},{"key_word":"kedi","is_heard":true,"typed":"kedi"}]}]}
{"answers":[{"position":2,"sentence":"06649907d1f8982bf0d7a7faf9aa273f","said":"İki kedi geldi.","typed":"iki kedi geldi","marks":[{"key_word":"i̇ki","is_heard":false,"typed":"iki"},{"key_word":"kedi","is_heard":true,"typed":"kedi"}]}]}
{"items":[{"name":"amy","answered":1,"settings":[{"setting":"on","status":"out_of_range","threshold_db":null,"reason":"never_below_half","irregular":false,"levels":[{"noise_db":60.0,"key_words_heard":1,"key_words":2},{"noise_db":70.0,"key_words_heard":0,"key_words":0}]}]},{"name":"bob","answered":1,"settings":[{"setting":"on","status":"out_of_range","threshold_db":null,"reason":"never_below_half","irregular":false,"levels":[{"noise_db":60.0,"key_words_heard":0,"key_words":0},{"noise_db":70.0,"key_words_heard":1,"key_words":2}]}]}],"next":null}
