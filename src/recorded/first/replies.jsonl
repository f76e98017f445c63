{"listeners":2,"trials":4,"answers":4,"settings":[{"setting":"on","status":"out_of_range","threshold_db":null,"reason":"never_below_half","irregular":false,"levels":[{"noise_db":55.0,"key_words_heard":5,"key_words":7},{"noise_db":70.0,"key_words_heard":5,"key_words":7}]}],"confusions":[{"key_word":"don't","typed":"don","count":2},{"key_word":"tom's","typed":"tom","count":2}],"easy_sentences":[]}
{"answers":[{"position":1,"sentence":"0668a13e0b4bd8f2984b4f18b994438a","said":"Sam´s grey hat won´t fit.","typed":"Sam´s grey hat won´t fit.","marks":[{"key_word":"sam","is_heard":true,"typed":"sam"},{"key_word":"grey","is_heard":true,"typed":"grey"},{"key_word":"won","is_heard":true,"typed":"won"}]},{"position":2,"sentence":"0668a13e0b2c98ffdd917a87a88177f6","said":"They don't like Tom's dog.","typed":"they don´t like tom´s dog","marks":[{"key_word":"don't","is_heard":false,"typed":"don"},{"key_word":"like","is_heard":true,"typed":"like"},{"key_word":"tom's","is_heard":false,"typed":"tom"},{"key_word":"dog","is_heard":true,"typed":"dog"}]}]}
{"answers":[{"position":1,"sentence":"0668a13e0b4bd8f2984b4f18b994438a","said":"Sam´s grey hat won´t fit.","typed":"Sam´s grey hat won´t fit.","marks":[{"key_word":"sam","is_heard":true,"typed":"sam"},{"key_word":"grey","is_heard":true,"typed":"grey"},{"key_word":"won","is_heard":true,"typed":"won"}]},{"position":2,"sentence":"0668a13e0b2c98ffdd917a87a88177f6","said":"They don't like Tom's dog.","typed":"they don´t like tom´s dog","marks":[{"key_word":"don't","is_heard":false,"typed":"don"},{"key_word":"like","is_heard":true,"typed":"like"},{"key_word":"tom's","is_heard":false,"typed":"tom"},{"key_word":"dog","is_heard":true,"typed":"dog"}]}]}
