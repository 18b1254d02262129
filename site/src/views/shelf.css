/* The test piece tells two designs apart, so a phone mustn't cut it off. */
small { white-space: normal }
