–æ¹‡6g3§I»®×;âüú¸.ƒ­B‡«üúHÜñQ9<¢ß0¡ Frating¸.ƒ­B‡«üúÎ16ù;Hdiscount¸.ƒ­B‡«üúmúRKA:§