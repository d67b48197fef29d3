{"answers":[{"trial":"a421d23b11a35d9425267efb06602d7a121785998bf83f6647fee7e606fadf18-1","decision":{"stretch":{"taps":{"start":2,"end":4},"beats":{"start":2,"end":3}},"verdict":{"chosen":[{"tap":3,"beat":2}]}}}]}