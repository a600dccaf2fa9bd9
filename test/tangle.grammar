n0 : "t15" n1 | n8 "t38" n0 "t16" n45 | n30 "t9" "t33" "t4" "t19" | n38 n25 n56 | n8 | n43 n26 | n34 n14 n54 "t38" "t20" | n17 n4 | "t5" "t26" n18 "t26" | "t38" ;
n1 : "t24" n2 | n35 "t32" "t19" "t6" n26 | "t16" n20 n57 n29 "t38" | n17 n59 n16 "t35" n37 | "t24" | n29 | n45 "t31" n23 | n37 "t11" n48 n16 | "t6" "t36" "t19" n15 | "t27" n38 ;
n2 : "t21" n3 | "t28" "t5" | "t28" "t7" "t20" "t17" "t39" | n33 n22 n26 n58 | n0 n32 | n2 n18 "t14" "t37" "t15" | n57 "t36" "t30" n32 "t15" | "t34" n7 n16 "t3" "t12" | n50 "t8" | n55 n48 n17 n30 ;
n3 : "t0" n4 | "t8" | "t4" | n32 | "t10" n24 n19 | n21 "t7" "t24" | n2 n38 n39 n23 n26 | "t1" "t34" n14 "t8" | n57 "t7" n50 | "t20" ;
n4 : "t37" n5 | "t30" | "t2" n6 "t11" "t21" | n43 | "t37" "t2" "t6" | n35 "t36" "t15" n39 n23 | "t35" "t24" "t26" | n48 n41 "t9" n47 | "t28" "t8" n37 n54 n38 | n1 n51 ;
n5 : "t12" n6 | "t36" "t20" | "t30" "t29" "t30" "t25" | "t14" n13 "t15" "t16" | n57 "t10" n11 "t5" n5 | n22 n46 n1 | n24 n13 n8 | n4 | n56 | n44 ;
n6 : "t23" n7 | n42 n48 "t36" n32 | "t18" | n23 "t7" | n26 n29 "t19" | "t6" | n36 n6 "t17" n2 "t32" | n56 "t25" "t22" "t9" "t7" | n36 "t25" | n9 "t12" "t36" n23 n53 ;
n7 : "t26" n8 | n35 n33 "t30" "t0" | n33 "t12" n52 n36 | "t8" "t39" | "t23" | "t4" n20 "t22" "t5" n47 | "t4" "t27" | "t20" "t26" n25 "t30" | n13 n1 n48 n11 n46 | n28 "t38" "t0" ;
n8 : "t16" n9 | n54 "t34" "t13" | "t25" "t1" n10 "t31" n25 | "t26" "t15" "t25" | n6 "t30" | n7 "t7" n17 | n15 n52 "t22" | "t27" | "t1" | "t10" ;
n9 : "t30" n10 | n41 | n21 "t22" | n48 "t5" n7 n21 | n53 n23 | n28 "t22" n46 "t31" | n52 "t5" | "t15" "t39" n29 | "t0" "t25" n36 | "t28" ;
n10 : "t15" n11 | "t9" | "t0" "t18" n32 n49 "t34" | "t11" "t2" "t38" n57 | n29 | n6 n25 | n53 | "t13" "t29" "t21" "t31" | "t23" "t38" "t15" n15 n5 | "t20" n55 ;
n11 : "t34" n12 | n12 n57 "t30" "t18" | "t6" "t18" | "t2" n31 n22 n47 | n28 "t26" | n31 n51 | n19 "t30" | "t18" n23 "t19" | "t0" "t33" "t10" n49 n50 | "t2" n0 n57 "t3" n19 ;
n12 : "t15" n13 | n46 "t21" "t27" "t36" | n48 n8 "t1" "t1" | n33 "t23" "t18" "t8" | n28 n51 "t28" "t36" | n26 n52 n39 "t1" n8 | "t6" n2 n12 | n41 "t25" "t17" | n39 "t35" n26 | "t5" "t12" "t33" "t0" ;
n13 : "t27" n14 | n29 "t18" n15 | "t9" n43 | "t9" | "t11" "t8" | "t33" | n27 n1 "t6" "t9" | "t22" n0 "t9" n22 | "t20" | n47 n26 n34 ;
n14 : "t28" n15 | n29 n48 | "t19" "t20" | "t3" "t26" | "t36" | n36 | n5 n37 "t20" n29 n37 | n55 n19 "t11" "t21" n27 | n30 "t34" n33 "t39" | n35 n15 "t24" "t23" ;
n15 : "t3" n16 | "t31" n46 "t35" n23 n28 | "t37" | n0 "t4" "t8" | n27 "t12" | n34 "t23" "t28" n56 "t14" | "t18" "t7" "t38" | n50 n0 n30 "t8" | n37 "t27" n4 "t20" n30 | n41 ;
n16 : "t37" n17 | n12 "t5" | "t33" n14 n25 "t22" n36 | n8 n33 "t20" | n46 "t19" "t31" "t11" | n59 "t13" n20 "t15" | n23 n11 | "t22" "t21" n14 | "t11" "t15" n51 "t38" | n38 n11 "t28" n50 "t31" ;
n17 : "t17" n18 | n43 n24 n25 n7 "t21" | n6 n9 "t30" n23 n37 | n5 n57 | n26 n27 n30 "t36" "t18" | "t24" "t20" n58 n34 n12 | "t36" n38 "t12" "t7" n55 | n4 n43 "t14" n7 | n9 "t23" "t16" | n16 "t21" ;
n18 : "t6" n19 | n14 n7 | n2 "t17" | n47 n36 n16 | n37 "t9" "t10" "t13" "t32" | n2 "t12" "t13" | n47 n7 "t38" "t16" | "t5" "t6" n25 n42 "t16" | n43 | n2 n46 ;
n19 : "t23" n20 | "t2" | n51 "t20" "t28" "t0" | n26 n25 | "t7" "t18" n1 n12 n32 | "t24" n37 "t19" n50 "t32" | "t37" "t28" "t19" | n33 n4 | "t30" | "t1" "t30" n45 n3 ;
n20 : "t18" n21 | n31 "t19" "t19" | "t2" "t15" "t25" n5 | n0 n23 n26 n50 n29 | n20 n47 n47 "t13" n47 | "t30" "t21" "t15" "t39" | "t11" n58 n27 n36 | "t27" n46 n57 "t17" | "t14" n1 | n49 ;
n21 : "t30" n22 | n32 n12 "t25" "t1" | "t25" "t7" | "t35" "t27" n13 | n40 "t32" "t16" n21 | "t24" "t18" n56 "t15" "t21" | "t35" n13 n32 | n48 n4 | "t13" "t22" "t35" | "t27" n57 n37 n12 ;
n22 : "t13" n23 | "t22" n26 "t22" | "t7" n11 "t22" | "t20" "t20" | n35 n31 "t28" "t30" | n54 "t17" | n30 "t23" n21 n31 | n4 | "t14" n11 | "t5" n54 "t0" ;
n23 : "t24" n24 | n41 n47 | n43 | "t5" "t5" n5 "t1" n45 | "t7" | n47 "t20" "t12" | "t37" n28 | n39 "t18" n34 n51 | n58 n21 | "t18" n59 ;
n24 : "t19" n25 | n25 "t13" n0 n3 n42 | n34 n54 "t5" n50 "t25" | "t16" n58 | "t11" | "t29" "t18" | n0 n19 n2 n11 n36 | n30 "t15" n2 | "t4" n2 "t10" n54 "t37" | "t32" "t0" n9 n15 ;
n25 : "t22" n26 | n9 n42 n29 "t1" n26 | "t7" "t6" n44 | n54 n16 | n58 "t26" | "t38" n23 | "t39" "t23" "t15" | "t16" n55 n37 n48 | n48 n13 n13 | n19 n49 n41 ;
n26 : "t33" n27 | n20 | n46 "t13" | n23 "t28" "t7" "t37" n34 | "t39" n8 n51 | "t16" n43 n12 n36 | n26 | n25 | n22 "t4" n43 "t28" | "t34" n34 "t17" ;
n27 : "t37" n28 | "t26" "t36" "t12" | "t12" | n10 "t32" n52 n24 "t14" | n35 | "t11" n44 | "t31" | n14 "t17" | n19 "t4" | n1 "t7" ;
n28 : "t6" n29 | n35 n35 | n5 | "t32" "t7" | "t33" n29 | "t38" | "t34" n4 | n15 | n30 "t18" "t22" n22 "t2" | n1 "t39" n45 ;
n29 : "t3" n30 | n9 "t13" n50 | n9 "t16" "t31" "t24" n55 | n14 n42 | "t9" n11 | n37 n32 n34 | n45 n5 n27 | "t19" n53 "t10" n24 | "t28" n18 | "t8" ;
n30 : "t2" n31 | n26 | n55 "t0" n55 "t28" "t11" | n43 "t22" "t19" | n31 n13 n56 "t0" n37 | n40 | "t24" | "t28" "t25" "t27" | "t4" | n15 "t20" ;
n31 : "t26" n32 | "t4" "t30" | n53 n57 n35 "t6" | "t5" "t22" n30 n29 | "t6" "t12" n15 "t20" "t11" | n21 "t15" | n15 n3 n57 n34 | "t36" "t21" n37 | n28 n44 | n7 ;
n32 : "t11" n33 | n3 n53 "t0" | n57 n38 n9 | "t23" n56 "t27" "t26" "t16" | n1 n16 | n18 "t4" n42 | "t33" | n15 n39 "t3" n24 n42 | "t22" "t5" | "t38" n0 ;
n33 : "t26" n34 | "t30" n49 "t32" "t13" n47 | "t30" n29 "t10" "t22" n27 | "t23" n36 "t9" | n52 "t28" n17 | n27 | "t21" n13 | n1 | n18 n24 "t23" "t32" "t11" | "t20" n18 ;
n34 : "t16" n35 | "t20" "t0" "t38" | n41 "t27" "t37" | "t7" "t39" n12 | "t19" n20 n40 "t36" | n8 "t17" n38 | "t29" n27 n47 n18 | n47 "t10" "t3" | n28 n58 "t0" | n37 n58 ;
n35 : "t14" n36 | n25 n40 "t15" "t32" "t8" | "t29" n52 n26 | "t18" n5 n15 n47 | "t24" n45 | "t27" "t38" n38 n22 | n35 "t33" | "t16" n59 "t5" n57 | "t20" n23 n15 | n32 ;
n36 : "t36" n37 | "t23" n40 | "t19" "t33" | n55 | "t38" n35 n41 n15 n47 | "t12" "t24" n23 "t2" | "t20" n46 n17 | n22 n42 n24 n25 n58 | "t4" | n53 ;
n37 : "t31" n38 | "t37" "t36" n51 | n53 "t31" "t0" n41 n58 | n20 "t23" "t10" "t32" "t4" | n14 n2 "t15" "t39" | n38 | "t30" "t30" | "t2" n38 | n1 | n17 n9 n43 n53 ;
n38 : "t32" n39 | n45 n25 n6 | "t1" n5 | n15 "t7" | "t39" n18 n12 | "t1" "t16" n24 "t21" "t23" | "t5" | n38 "t6" | "t11" "t19" "t18" "t28" n12 | n21 "t24" "t35" "t22" "t25" ;
n39 : "t11" n40 | n8 "t17" | n15 "t6" | n48 n45 "t36" | n42 "t29" | "t35" "t38" "t27" | n33 "t19" n14 "t32" "t37" | n17 "t19" | n12 | n32 n34 n46 "t25" "t22" ;
n40 : "t22" n41 | n4 | "t7" n40 "t12" n40 | "t37" "t24" n21 | n23 "t14" | n11 n45 n28 | "t21" n24 "t19" | n58 "t35" | "t18" "t18" | n48 n51 "t4" ;
n41 : "t27" n42 | n52 n30 n37 | "t6" n47 n38 | "t18" "t7" "t38" n26 | "t33" n39 | n6 "t35" "t34" n59 | n37 n41 n42 "t1" n31 | "t34" | n44 n47 "t6" | "t17" "t35" ;
n42 : "t10" n43 | n0 "t28" n15 | "t24" "t8" | "t6" | "t4" n49 "t8" n51 "t27" | "t1" n1 "t0" n56 "t38" | "t25" n44 | "t30" | "t16" n50 | n20 "t36" n30 ;
n43 : "t37" n44 | n39 n4 n8 n10 | n16 n23 "t27" | n23 | "t1" "t10" | "t18" n54 | "t15" "t34" "t32" n11 "t32" | n7 n26 n16 n25 "t7" | "t1" "t8" "t7" n28 | n45 ;
n44 : "t2" n45 | "t4" "t26" n55 n5 | n22 n34 n31 "t27" | "t11" | n7 n49 "t35" n23 | n19 n17 n5 | "t28" "t26" | n0 "t13" n48 "t16" "t36" | "t34" n7 "t9" | "t11" n47 "t2" ;
n45 : "t21" n46 | "t7" n17 "t28" n30 n54 | "t32" n25 n5 n56 | n8 n23 n23 "t17" | "t12" n0 "t35" | "t3" n5 n32 | n19 "t27" n32 "t0" n39 | n29 | n36 | "t38" n9 n31 n12 n57 ;
n46 : "t11" n47 | "t15" n38 "t12" n26 | "t0" | "t15" "t32" "t39" n15 | "t20" n14 "t15" "t3" n22 | "t0" | n4 "t35" | n26 "t1" "t35" | "t33" "t20" "t20" "t22" "t18" | n50 n32 "t38" n9 ;
n47 : "t5" n48 | "t23" "t11" | "t17" "t37" | "t26" n28 n41 | n16 | "t9" | "t32" n24 "t31" "t4" n1 | "t5" n32 | n31 n2 "t37" "t1" n18 | n23 "t18" ;
n48 : "t21" n49 | "t27" "t32" "t21" "t22" "t18" | n6 "t32" n51 n9 | "t29" | "t5" | n22 | "t26" "t7" n46 n43 | "t36" "t15" "t3" | n16 | n36 n7 ;
n49 : "t17" n50 | n30 n45 | n59 "t25" "t8" n1 n23 | "t34" n16 "t15" | n36 n8 n8 | "t33" n0 n24 n25 n39 | "t21" n42 n33 "t33" | n9 "t7" n52 n0 n14 | n17 "t10" | n58 ;
n50 : "t16" n51 | n20 | "t30" n24 "t20" | "t30" n25 "t39" n37 n50 | "t9" n39 "t11" | n55 | "t14" n20 n57 | "t6" n1 | n28 n45 "t38" | n38 "t14" n16 "t19" ;
n51 : "t13" n52 | n0 n39 n14 "t3" "t30" | "t8" n49 "t15" | n29 n34 "t1" "t36" | "t21" "t34" | "t12" n38 n5 "t2" | "t16" n49 n20 "t13" n35 | "t25" n44 "t1" "t30" | n39 | "t12" ;
n52 : "t39" n53 | "t10" n16 n56 | n54 n19 "t15" "t27" n29 | n19 n12 n30 "t20" | "t5" n3 | "t16" | "t32" "t19" n50 n30 "t15" | n4 "t16" n39 "t1" n5 | n55 "t30" "t7" n20 | n48 "t26" ;
n53 : "t3" n54 | "t30" n53 "t9" | n22 "t33" "t35" "t28" "t5" | n10 | n17 n23 n36 | "t1" "t4" | "t14" n5 "t1" | n47 "t9" n40 | n8 n40 | "t12" ;
n54 : "t21" n55 | "t0" n8 "t29" | n13 "t1" n26 n49 n35 | n37 "t19" n55 "t13" "t26" | "t6" n18 | "t39" "t36" | n34 n41 "t5" "t6" "t32" | "t0" "t21" n0 n3 | n52 n58 | "t2" n55 n59 "t20" ;
n55 : "t16" n56 | "t13" "t21" n24 | n17 "t5" n30 | n23 | n25 n0 | "t25" | "t20" n37 n4 "t31" | "t31" "t33" | "t14" "t31" n40 | "t0" "t25" "t29" n33 ;
n56 : "t6" n57 | n34 "t16" "t25" "t9" "t23" | "t15" "t27" "t12" | "t12" | "t19" n23 "t35" "t27" n53 | "t36" n2 n25 n35 "t34" | n0 n30 "t23" n34 n44 | "t9" "t29" "t15" "t3" | n40 n24 | n59 ;
n57 : "t25" n58 | "t27" n22 n4 | n34 n51 "t5" "t24" | n27 n20 | "t21" "t19" | "t7" "t39" "t25" | n38 "t32" | n16 | n39 n5 n12 | n40 "t9" n32 n58 n7 ;
n58 : "t4" n59 | "t5" n31 | "t7" n37 n32 | n45 "t9" n46 "t18" "t35" | n5 n42 | n16 n10 | "t36" "t5" "t39" "t14" "t1" | n40 "t16" n54 n58 | n20 "t20" "t7" n5 | "t10" "t18" n36 ;
n59 : "t2" | "t20" n4 n18 "t22" "t32" | "t34" "t10" "t16" n49 "t11" | n14 "t20" | n3 n7 "t1" n21 | "t30" "t21" "t16" "t5" "t30" | "t22" n2 | n22 n19 n21 "t28" | n56 "t12" | "t14" "t26" "t28" ;
