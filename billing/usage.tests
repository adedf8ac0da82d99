expect Total { packets: 1, bytes: 20 }.in_words() == "20 bytes, 1 packet"
