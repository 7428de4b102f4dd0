ref,text
A01,"Dear councillors, I support the plan to close Mill Road to through traffic. It will make the walk to school safer for our children. Please approve it this year."
A02,"Dear councillors, I support the plan to close Mill Road to through traffic. It will make the walk to school safer for our children. Please approve it this year."
A03,"Dear councillors, I do not support the plan to close Mill Road to through traffic. It will make the walk to school safer for our children. Please approve it this year."
A04,"Dear councillors, I support the plan to close Mill Road to through traffic. It took me ten minutes to cross on Monday. It will make the walk to school safer for our children. Please approve it this year."
A05,"DEAR COUNCILLORS I SUPPORT THE PLAN TO CLOSE MILL ROAD TO THROUGH TRAFFIC. IT WILL MAKE THE WALK TO SCHOOL SAFER FOR OUR CHILDREN. PLEASE APPROVE IT THIS YEAR"
A06,"Our shops cannot survive without passing trade, and the closure should not go ahead."
A07,"I run the bakery at number 12. Our shops cannot survive without passing trade, and the closure should not go ahead."
A08,"Our shops cannot survive without passing trade, and the closure should not go ahead."
A09,"Our shops cannot survive without passing trade, and the closure should go ahead."
A10,"Fix the potholes before anything else. Fix the potholes before anything else. Fix the potholes before anything else. Fix the potholes before anything else."
