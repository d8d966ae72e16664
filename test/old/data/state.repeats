s-œ¼	Á½sîÅªØÝ™½æ, Þã’ÎÅ·ÁýÍ¬›¿