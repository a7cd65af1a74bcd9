ᠮᠣᠩᠭᠣᠯ ᠬᠠᠭᠠᠨ ᠤ ᠣᠷᠳᠤ ᠡᠨᠳᠡ ᠪᠠᠢᠨ᠎ᠠ᠃
ᠤᠷᠲᠤ ᠵᠠᠮ᠂ ᠰᠠᠶᠢᠨ ᠮᠣᠷᠢ᠃
ᠮᠤᠨᠭ᠌ᠭᠤᠯ ᠭᠡᠷ᠂ ᠰᠠᠢᠨ ᠣᠷᠳᠣ᠃
