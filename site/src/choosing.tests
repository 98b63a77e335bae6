expect move_word(Trio("bat", "aa", "tent"), 0, "tent") == Trio("tent", "aa", "bat")
expect move_word(Trio("bat", "aa", "tent"), 0, "cat") == Trio("cat", "aa", "tent")
