î5ëÃR
Á“›jQ²€móÒÌ"‰¹mª'ãõ\#•Ó±Rù