name,topics,interpreter,accessible
Ana Soto,Regiones,,
Benjamín Muñoz,Salud; Educación; Pueblos originarios,,
Camila Rojas,Regiones; Agua,,
Diego Díaz,Agua; Pueblos originarios; Salud,,
Elena Contreras,Salud; Regiones; Educación,,
Felipe Silva,Regiones; Pueblos originarios,,
Gloria Sepúlveda,Salud; Regiones,,yes
Héctor Morales,Salud; Pueblos originarios; Educación,,
Isidora Fuentes,,Lengua de señas,
Javier Torres,Agua; Salud; Educación,,
Karina Araya,,,
Marta Espinoza,Regiones; Pueblos originarios,,
Nicolás Castillo,Pueblos originarios; Regiones; Educación,,
Olga Tapia,Pueblos originarios; Salud; Regiones,,yes
Pedro Reyes,,,
Rayén Catrileo,,Mapudungun,
Sergio Pizarro,Pueblos originarios,,
Teresa Vargas,Educación,,
Ulises Núñez,Pueblos originarios; Educación; Salud,,
Valentina Bravo,Pueblos originarios; Educación; Regiones,,
Waldo Vera,Pueblos originarios; Salud; Regiones,,
Ximena Figueroa,Agua; Educación; Pueblos originarios,,
Yerko Riquelme,Salud; Educación; Pueblos originarios,,
Amanda Cortés,Regiones; Agua; Educación,,
Bruno Salazar,Salud; Educación; Regiones,,
Carmen Orellana,,,
Lautaro Painemal,,Mapudungun,yes
Emilia Cáceres,Pueblos originarios; Agua,,
Fabián Sandoval,Agua; Pueblos originarios,,
Millaray Antileo,Agua,,
Gonzalo Garrido,Pueblos originarios; Regiones,,
Josefa Leiva,,,
Matías Parra,,,
Zoe Aravena,Agua; Salud,,
