small { display: block; font-weight: 400; line-height: 1.3 }
b { font-weight: 600 }
