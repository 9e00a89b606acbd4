# A made-up consultation. Lines that begin with # are ignored.
title: Cabildo constitucional de Temuco
rounds: 3
print in: Spanish

topic: Agua | question: ¿Cómo debe proteger la Constitución el acceso al agua?
topic: Salud | question: ¿Qué debe garantizar el Estado a quien se enferma?
topic: Educación | question: ¿Qué significa tener derecho a una buena educación?
topic: Pueblos originarios | question: ¿Cómo deben ser reconocidos?
topic: Regiones | question: ¿Qué debería decidirse en cada región?

table: 7 | accessible | facilitator: Rosa Paillal
table: 7 | accessible | facilitator: Tomás Vidal
table: 7 | facilitator: Inés Carrasco
table: 7 | facilitator: Óscar Mella
table: 7 | facilitator: Paz Quilodrán
table: 7

interpreter: Elisa Huenchul | language: Mapudungun
interpreter: Marco Ibáñez | language: Lengua de señas

spare cards: 3
spare cards: 1 | accessible
