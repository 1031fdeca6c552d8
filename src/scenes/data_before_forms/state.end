
2953394391 65087 162 2 1913
