SEGMENT p t k f v n ng a ā
CLASS V C
NEWLINE \n
