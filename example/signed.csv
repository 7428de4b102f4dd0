ref,text
A01,"I support the plan to close Mill Road to through traffic. Please approve it this year."
A02,"I support the plan to close Mill Road to through traffic. Please approve it this year. Ann Webb"
A03,"Hello! I support the plan to close Mill Road to through traffic. Please approve it this year."
A04,"I support the plan to close Mill Road to through traffic. Please approve it this year."
A05,"I support the plan to close Mill Road to through traffic. Please approve it this year. Thanks, Bob Hill"
A06,"I support the plan to close Mill Road to through traffic. Please approve it this year. It took me ten minutes to cross on Monday."
A07,"I do not support the plan to close Mill Road to through traffic. Please approve it this year. Cy Park"
