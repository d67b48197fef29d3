{"answers":[{"trial":"65f3a48362c4fc2d236d8aec246b9dfab8510083b03d75bb547996e37985abc5-1","decision":{"stretch":{"taps":{"start":2,"end":4},"beats":{"start":2,"end":3}},"verdict":{"chosen":[{"tap":3,"beat":2}]}}},{"trial":"65f3a48362c4fc2d236d8aec246b9dfab8510083b03d75bb547996e37985abc5-1","decision":{"stretch":{"taps":{"start":5,"end":7},"beats":{"start":4,"end":5}},"verdict":"excluded"}}]}