
900668883 5127 16 2 2720
