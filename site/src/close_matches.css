.hints small { white-space: normal }
