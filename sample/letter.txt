Orlin vandrede i Velmias rosedal, och talte på skol.
Lamporne i qvarnen omleser en ustor vindfisk.
«Fjällampa!» skriver lesaren, 1952.
Husmuserna sjöng.
