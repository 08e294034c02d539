start hall
goal roof
door hall cellar
door hall tower red
door tower roof gold
